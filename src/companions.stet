// What a companion does with its beat: choosing its job, hiding and standing guard.
part of world

fn World.move_companion(edit self, who: Who) {
  proved require @meerkat(who).is_alive()

  claim harms_nobody(old @band, @band)
  claim larder.only_meals(old @larder, @larder)

  // The job comes from this companion's own belly and ears, and it watches only as a guard. A
  // minder pays no heed to peeping.
  claim @meerkat(who).job == duty.choose_job(
    (old self).meerkat(who).job,
    (old self).larder.belly(who),
    band.peeper(old @band, (old self).meerkat(who)) is not none and (old @minding)?.who != who,
  )
  claim if @meerkat(who).posture is :watching(_) {
    @meerkat(who).job is :guard and @larder.belly(who) > 45
  }

  // It leaves the others alone, except that any who share its hole stand up when it's empty.
  claim every other: Who {
    was = (old self).meerkat(other)
    now = @meerkat(other)
    other == who
      or (@larder.belly(other) == (old @larder).belly(other)
        and now.job == was.job
        and now.at == was.at
        and (now.posture == was.posture or (was.posture is :digging and now.posture is :upright)))
  }

  claim if who is not :you and (old self).tells_digger_of_no_loss() { @tells_digger_of_no_loss() }

  // It keeps out of the player's hole, and all that it does with food is to take it for itself.
  claim who is :you or keeps_out_of_her_hole(old self, self, who)
  claim every i in 0..@larder.morsels.size {
    (was, now) = ((old @larder).morsels[i].fate, @larder.morsels[i].fate)
    now == was
      or ((was is :buried or was == :carried(who)) and (now == :carried(who) or now == :eaten(who)))
  }

  claim @larder.belly(who) >= (old @larder).belly(who)

  // No favor is lost, and one is earned only on the player's watch.
  claim keeps_favors(old @owes, @owes)
  claim (old self).meerkat(:you).posture is :watching(_) or @owes == old @owes

  gives_way = band.peeper(@band, @meerkat(who)) is not none and @minding?.who != who
  job = duty.choose_job(@meerkat(who).job, @larder.belly(who), gives_way)
  @band[Int(who)].job = job
  if @meerkat(who).fright > 0 {
    @band[Int(who)].fright -= 1
    return @bolt(who)
  }

  match job {
    :guard => @go_on_watch(who)
    :forage => @forage(who)
  }
}

fn World.go_on_watch(edit self, who: Who) {
  proved require @meerkat(who).is_alive()

  from = @meerkat(who).at
  mound = @minder_post(who) else @post_at(from) else @best_mound(from)
  if from == mound.at { @keep_watch(who, mound) } else { @walk_toward(who, mound.at, 1) }
}

// A sentry hides in the hole at the foot of its mound, so that belongs to the post too.
fn World.post_at(self, spot: Spot) -> Mound? {
  reach = if @land.holes.has(spot) { 1 } else { 0 }
  @land.mounds.first_where(mound => mound.at.steps_to(spot) <= reach)
}

// The band keeps together around the player, so her distance counts too.
fn World.best_mound(self, from: Spot) -> Mound {
  player = @meerkat(:you).at
  @land.mounds.min_by(mound => from.steps_to(mound.at) + player.steps_to(mound.at))
    else panic("the land has mounds")
}

// The rest of this file defines the terms that the claims use.

// `belly` is what the companion has at the end of the beat.
spec fn follows_hunger(was: Meerkat, now: Meerkat, belly: Size) -> Bool {
  now.posture is :lost or match now.job {
    :guard => belly > 45 and (was.job is :guard or belly >= 60)
    :forage => now.posture is not :watching(_)
  }
}
