// What a companion does with its beat.
part of world

// How far off a companion can smell buried food.
const scent_range = 8

// A companion with nothing to dig drifts back until it's this near to the player.
const huddle_steps = 3

fn World.move_companion(edit self, who: Who) {
  proved require @meerkat(who).is_alive()

  claim harms_nobody(old @band, @band)
  claim larder.only_meals(old @larder, @larder)

  // The job comes from this companion's own belly and ears, and it watches only as a guard. A
  // minder pays no heed to peeping.
  claim @meerkat(who).job == duty.choose_job(
    (old self).meerkat(who).job,
    (old self).larder.belly(who),
    band.peeper(old @band, (old self).meerkat(who)) is not none and (old @minding)?.who != who,
  )
  claim if @meerkat(who).posture is :watching(_) {
    @meerkat(who).job is :guard and @larder.belly(who) > 45
  }

  // It leaves the others alone, except that any who share its hole stand up when it's empty.
  claim every other: Who {
    was = (old self).meerkat(other)
    now = @meerkat(other)
    other == who
      or (@larder.belly(other) == (old @larder).belly(other)
        and now.job == was.job
        and now.at == was.at
        and (now.posture == was.posture or (was.posture is :digging and now.posture is :upright)))
  }

  claim if who is not :you and (old self).tells_digger_of_no_loss() { @tells_digger_of_no_loss() }

  // It keeps out of the player's hole, and all that it does with food is to take it for itself.
  claim who is :you or keeps_out_of_her_hole(old self, self, who)
  claim every i in 0..@larder.morsels.size {
    (was, now) = ((old @larder).morsels[i].fate, @larder.morsels[i].fate)
    now == was
      or ((was is :buried or was == :carried(who)) and (now == :carried(who) or now == :eaten(who)))
  }

  claim @larder.belly(who) >= (old @larder).belly(who)

  // No favor is lost, and one is earned only on the player's watch.
  claim keeps_favors(old @owes, @owes)
  claim (old self).meerkat(:you).posture is :watching(_) or @owes == old @owes

  gives_way = band.peeper(@band, @meerkat(who)) is not none and @minding?.who != who
  job = duty.choose_job(@meerkat(who).job, @larder.belly(who), gives_way)
  @band[Int(who)].job = job
  if @meerkat(who).fright > 0 {
    @band[Int(who)].fright -= 1
    return @bolt(who)
  }

  match job {
    :guard => @go_on_watch(who)
    :forage => @forage(who)
  }
}

fn World.go_on_watch(edit self, who: Who) {
  proved require @meerkat(who).is_alive()

  from = @meerkat(who).at
  mound = @minder_post(who) else @post_at(from) else @best_mound(from)
  if from == mound.at { @keep_watch(who, mound) } else { @walk_toward(who, mound.at, 1) }
}

// A sentry hides in the hole at the foot of its mound, so that belongs to the post too.
fn World.post_at(self, spot: Spot) -> Mound? {
  reach = if @land.holes.has(spot) { 1 } else { 0 }
  @land.mounds.first_where(mound => mound.at.steps_to(spot) <= reach)
}

// The band keeps together around the player, so her distance counts too.
fn World.best_mound(self, from: Spot) -> Mound {
  player = @meerkat(:you).at
  @land.mounds.min_by(mound => from.steps_to(mound.at) + player.steps_to(mound.at))
    else panic("the land has mounds")
}

// What a companion does depends on what it hears, and that changes as it walks. So it goes only
// where it will still be of the same mind, or it would pace at the edge of a sentry's earshot.
fn World.forage(edit self, who: Who) {
  proved require @meerkat(who).is_alive()

  claim larder.only_meals(old @larder, @larder)
  claim @meerkat(who).posture is not :watching(_)

  // A well-fed forager never walks out of earshot of the peeping that keeps it from the watch.
  claim if (old @larder).belly(who) >= 60 {
    (was, now) = ((old self).meerkat(who), @meerkat(who))
    now.at == was.at or any sentry in old @band { band.is_heard_on_watch(sentry, now) }
  }

  if @larder.carried_by(who) is not none { return @eat(who) }

  from = @meerkat(who).at
  player = @meerkat(:you).at
  match @best_dig(who) {
    some(spot) if spot == from => @dig(who)
    some(spot) => @walk_toward(who, @next_step(who, spot), 1)
    none => {
      next = @next_step(who, player)
      drifts = from.steps_to(player) > huddle_steps and @would_forage_at(who, next)
      @walk_toward(who, next, if drifts { 1 } else { 0 })
    }
  }
}

// Returns a sentry that this companion hears now, and would still hear at that spot.
fn World.peeper_at(self, who: Who, spot: Spot) -> Meerkat? {
  @band.first_where(other => {
    other.who != who
      and other.posture is :watching(_)
      and @meerkat(who).hears(other.at)
      and other.hears(spot)
  })
}

fn World.would_forage_at(self, who: Who, spot: Spot) -> Bool {
  duty.choose_job(:forage, @larder.belly(who), @peeper_at(who, spot) is not none) is :forage
}

fn World.would_dig(self, who: Who, morsel: Morsel) -> Bool {
  hears_peeping = @peeper_at(who, morsel.at) is not none
  @would_forage_at(who, morsel.at)
    and duty.will_dig(morsel.scoops_left(), @larder.belly(who), hears_peeping)
}

// On the way to a spot that's in a sentry's earshot, a forager stays in it.
fn World.next_step(self, who: Who, goal: Spot) -> Spot {
  from = @meerkat(who).at
  sentry = @peeper_at(who, goal) else return from.toward(goal, 1)
  from.step_within(band.earshot, sentry.at, goal)
}

// A companion doesn't make for a morsel where the player stands, or another that would dig it. One
// that's only crossing it doesn't count, or two could keep turning each other back. Once it's there
// it will share the hole, but with the player only if it was digging before she came.
fn World.is_free_for(self, who: Who, morsel: Morsel) -> Bool {
  meerkat = @meerkat(who)
  if morsel.at != meerkat.at {
    return not @band.any(other => {
      other.is_alive()
        and other.at == morsel.at
        and (other.who is :you or @would_dig(other.who, morsel))
    })
  }

  morsel.at != @meerkat(:you).at or meerkat.posture is :digging
}

// Picks the most food for the least work.
fn World.best_dig(self, who: Who) -> Spot? {
  from = @meerkat(who).at
  player = @meerkat(:you).at
  choices = @larder.morsels.filter(morsel => {
    morsel.fate is :buried
      and from.is_within(scent_range, morsel.at)
      and @would_dig(who, morsel)
      and @is_free_for(who, morsel)
  })

  choices.min_by(morsel => {
    work = from.steps_to(morsel.at) + morsel.scoops_left() + player.steps_to(morsel.at) / 2
    work - morsel.kind.food / 2
  })?.at
}

// The rest of this file defines the terms that the claims use.

// `belly` is what the companion has at the end of the beat.
spec fn follows_hunger(was: Meerkat, now: Meerkat, belly: Size) -> Bool {
  now.posture is :lost or match now.job {
    :guard => belly > 45 and (was.job is :guard or belly >= 60)
    :forage => now.posture is not :watching(_)
  }
}
