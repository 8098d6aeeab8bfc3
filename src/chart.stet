// The player's map: what she last saw in each place, which may no longer be true.
import ./band { Meerkat, Who }
import ./larder { Morsel }
import ./predators { Predator }
import ./world { World }

// A companion as it was at that beat. It `has_left` once its place has been found empty.
pub data Glimpse { meerkat: Meerkat, belly: Size, beat: Size, has_left: Bool = false }

pub type Chart {
  pub readonly morsels: List<Morsel> = [],
  pub readonly companions: List<Glimpse> = [],
  pub readonly prowlers: List<Predator> = [],
  // The sentry that she could hear when her head was last up. She knows each mound, so its
  // peeping tells her what it can see.
  pub readonly sentry: Meerkat? = none,
}

pub fn Chart.new() -> Chart { Chart {} }

pub fn Chart.glimpse_of(self, who: Who) -> Glimpse? {
  @companions.first_where(glimpse => glimpse.meerkat.who == who)
}

// The chart has a real sentry that she can hear, and none only if there's none in earshot.
pub spec fn Chart.has_true_sentry(self, day: World) -> Bool {
  player = day.meerkat(:you)
  match @sentry {
    some(sentry) => day.band.has(sentry) and band.is_heard_on_watch(sentry, player)
    none => every other in day.band { not band.is_heard_on_watch(other, player) }
  }
}

// Replaces what the chart says about whatever the player can make out.
pub fn Chart.update(edit self, day: World) {
  claim day.meerkat(:you).posture is :digging or @has_true_sentry(day)

  player = day.meerkat(:you)
  if player.posture is :digging { return }

  @morsels.retain(morsel => not player.sees(morsel.at))
  @morsels += day.larder.morsels.filter(morsel => morsel.fate is :buried and player.sees(morsel.at))
  @prowlers = day.prowlers.filter(predator => player.sees(predator.at))
  @sentry = band.peeper(day.band, player)

  // Companions murmur as they go, so with her head up she can place them beyond her sight. A loss
  // is known by its scream, at any distance.
  for edit glimpse in @companions {
    if player.hears(glimpse.meerkat.at) { glimpse.has_left = true }
  }

  for who in band.companions {
    meerkat = day.meerkat(who)
    if player.hears(meerkat.at) or not meerkat.is_alive() {
      @companions.retain(glimpse => glimpse.meerkat.who != who)
      @companions.push(Glimpse { meerkat, belly: day.larder.belly(who), beat: day.beat })
    }
  }
}
