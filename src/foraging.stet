// Where a companion goes and what it digs, when it isn't a guard.
part of world

// How far off a companion can smell buried food.
const scent_range = 8

// A companion with nothing to dig drifts back until it's this near to the player.
const huddle_steps = 3

// A forager counts this much food as worth a beat's work. At that rate the three kinds of morsel
// pay about alike, so it takes one that's near, and doesn't pass everything for a grub.
const food_per_beat = 2

// It counts this many steps between a morsel and the player as a beat's work. It doesn't have to
// walk those, so they weigh less than its own, but they keep the band together.
const stray_steps_per_beat = 2

fn World.forage(edit self, who: Who) {
  proved require @meerkat(who).is_alive()

  claim larder.only_meals(old @larder, @larder)
  claim @meerkat(who).posture is not :watching(_)

  // A well-fed forager never walks out of earshot of the peeping that keeps it from the watch.
  claim if (old @larder).belly(who) >= 60 {
    (was, now) = ((old self).meerkat(who), @meerkat(who))
    now.at == was.at or any sentry in old @band { band.is_heard_on_watch(sentry, now) }
  }

  if @larder.carried_by(who) is not none { return @eat(who) }

  step = match @best_dig(who) {
    some(morsel) if morsel.at == @meerkat(who).at => return @dig(who)
    some(morsel) => @steady_step(who, morsel.at, morsel.scoops_left())
    none => @step_after_player(who)
  }

  if step is some(next) { @walk_toward(who, next, 1) } else { @stand_up(who) }
}

// **A forager goes only where it won't change its mind.** What it wants depends on the peeping that
// it hears, and that changes as it walks, so it would otherwise pace at the edge of earshot.
//
// Returns its next step toward `goal`. Returns none if it would turn guard there, or wouldn't dig
// the `scoops` that it's going for.
fn World.steady_step(self, who: Who, goal: Spot, scoops: Int? = none) -> Spot? {
  (forager, belly) = (@meerkat(who), @larder.belly(who))

  // It counts only on a sentry that it hears now, and would still hear at the goal.
  sentry_at = @band.first_where(other => forager.hears_peeping_of(other) and other.hears(goal))?.at
  hears_peeping = sentry_at is not none
  if duty.choose_job(:forage, belly, hears_peeping) is :guard { return none }
  if scoops is some(left) and not duty.will_dig(left, belly, hears_peeping) { return none }

  // It stays in that sentry's earshot on the way.
  match sentry_at {
    some(center) => forager.at.step_within(band.earshot, center, goal)
    none => forager.at.toward(goal, 1)
  }
}

// If it would turn guard where the player is, it still follows her to the edge of the peeping.
fn World.step_after_player(self, who: Who) -> Spot? {
  (from, player) = (@meerkat(who).at, @meerkat(:you).at)
  if from.steps_to(player) <= huddle_steps { return none }
  @steady_step(who, player) else @steady_step(who, from.toward(player, 1))
}

// Picks the most food for the least work.
fn World.best_dig(self, who: Who) -> Morsel? {
  (from, player) = (@meerkat(who).at, @meerkat(:you).at)
  choices = @larder.morsels.filter(morsel => {
    morsel.fate is :buried
      and from.is_within(scent_range, morsel.at)
      and @would_dig(who, morsel)
      and if morsel.at == from { @may_dig_underfoot(who) } else { not @is_taken(morsel) }
  })

  choices.min_by(morsel => {
    work = from.steps_to(morsel.at) + morsel.scoops_left()
    straying = player.steps_to(morsel.at) / stray_steps_per_beat
    work + straying - morsel.kind.food / food_per_beat
  })
}

fn World.would_dig(self, who: Who, morsel: Morsel) -> Bool {
  @steady_step(who, morsel.at, morsel.scoops_left()) is not none
}

// Nobody sets out for a morsel where the player stands, or a companion that would dig it. One
// that's only crossing it doesn't count, or two could keep turning each other back.
fn World.is_taken(self, morsel: Morsel) -> Bool {
  @band.any(other => {
    other.is_alive()
      and other.at == morsel.at
      and (other.who is :you or @would_dig(other.who, morsel))
  })
}

// Companions share a hole, but one shares the player's only if it was digging before she came.
fn World.may_dig_underfoot(self, who: Who) -> Bool {
  forager = @meerkat(who)
  forager.at != @meerkat(:you).at or forager.posture is :digging
}
