// The player's map: what she last saw in each place, which may no longer be true.
import ./band { Meerkat, Who }
import ./larder { Morsel }
import ./predators { Predator }
import ./world { Minding, World }

// A companion as it was at that beat. It `has_left` once its place has been found empty.
pub data Glimpse { meerkat: Meerkat, belly: Size, beat: Size, has_left: Bool = false }

pub type Chart {
  pub readonly morsels: List<Morsel> = [],
  pub readonly companions: List<Glimpse> = [],
  pub readonly prowlers: List<Predator> = [],
  // The sentry that she could hear when her head was last up. She knows each mound, so its
  // peeping tells her what it can see.
  pub readonly sentry: Meerkat? = none,
  // She keeps track of her favors and her minder, whoever is in earshot.
  pub readonly debtors: List<Who> = [],
  pub readonly minding: Minding? = none,
}

pub fn Chart.new() -> Chart { Chart {} }

pub fn Chart.glimpse_of(self, who: Who) -> Glimpse? {
  @companions.first_where(glimpse => glimpse.meerkat.who == who)
}

// The chart has a real sentry that she can hear, and none only if there's none in earshot.
pub spec fn Chart.has_true_sentry(self, day: World) -> Bool {
  player = day.meerkat(:you)
  match @sentry {
    some(sentry) => day.band.has(sentry) and band.is_heard_on_watch(sentry, player)
    none => every other in day.band { not band.is_heard_on_watch(other, player) }
  }
}

spec fn is_same_sighting(a: Glimpse, b: Glimpse) -> Bool {
  a.meerkat == b.meerkat and a.belly == b.belly and a.beat == b.beat
}

spec fn is_heard_now(day: World, glimpse: Glimpse) -> Bool {
  meerkat = day.meerkat(glimpse.meerkat.who)
  glimpse.meerkat == meerkat
    and glimpse.belly == day.larder.belly(meerkat.who)
    and glimpse.beat == day.beat
    and (band.is_in_earshot(day.meerkat(:you), meerkat) or meerkat.posture is :lost)
}

// Replaces what the chart says about whatever the player can make out.
pub fn Chart.update(edit self, day: World) {
  claim if day.meerkat(:you).posture is :digging { self == old self } else { @has_true_sentry(day) }

  // Whatever is new on the chart is really there, and she can see it, or hear it if it's a
  // companion.
  claim every morsel in @morsels {
    (old @morsels).has(morsel)
      or (day.larder.morsels.has(morsel)
        and morsel.fate is :buried
        and band.is_in_view(day.meerkat(:you), morsel.at))
  }

  claim day.meerkat(:you).posture is :digging or every predator in @prowlers {
    day.prowlers.has(predator) and band.is_in_view(day.meerkat(:you), predator.at)
  }

  claim every glimpse in @companions {
    (any earlier in old @companions { is_same_sighting(earlier, glimpse) })
      or is_heard_now(day, glimpse)
  }

  // Food that she can see isn't there is taken off it.
  claim every morsel in @morsels {
    if band.is_in_view(day.meerkat(:you), morsel.at) {
      morsel.fate is :buried and day.larder.morsels.has(morsel)
    }
  }

  // She misses no food or predator that's in view.
  claim every morsel in day.larder.morsels {
    if morsel.fate is :buried and band.is_in_view(day.meerkat(:you), morsel.at) {
      @morsels.has(morsel)
    }
  }

  claim every predator in day.prowlers {
    if band.is_in_view(day.meerkat(:you), predator.at) { @prowlers.has(predator) }
  }

  player = day.meerkat(:you)
  if player.posture is :digging { return }

  @morsels.retain(morsel => not player.sees(morsel.at))
  @morsels += day.larder.morsels.filter(morsel => morsel.fate is :buried and player.sees(morsel.at))
  @prowlers = day.prowlers.filter(predator => player.sees(predator.at))
  @sentry = band.peeper(day.band, player)
  @debtors = day.debtors()
  @minding = day.minding

  // Companions murmur as they go, so with her head up she can place them beyond her sight. A loss
  // is known by its scream, at any distance.
  for edit glimpse in @companions {
    if player.hears(glimpse.meerkat.at) { glimpse.has_left = true }
  }

  for who in band.companions {
    meerkat = day.meerkat(who)
    if player.hears(meerkat.at) or not meerkat.is_alive() {
      @companions.retain(glimpse => glimpse.meerkat.who != who)
      @companions.push(Glimpse { meerkat, belly: day.larder.belly(who), beat: day.beat })
    }
  }
}
