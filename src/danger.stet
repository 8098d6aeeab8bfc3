// How predators come, strike and scatter the band.
part of world

// How long a companion stays frightened after the last alarm that it heard.
const fright_beats = 5

// A hunter that's this near to a minder or to the player gets a bark, and not a soft call.
const bark_range = 4

// A predator never arrives nearer than this to any meerkat.
const arrival_steps = 9

// How many extra beats of the lull pass in each beat of an unguarded deep dig.
const temptation = 8

// The alarms that are being called right now.
pub fn World.alarms(self) -> List<Alarm> {
  // No sentry warns of what's behind the thorns of the mound under its feet.
  claim every alarm in result {
    if alarm.caller.posture is :watching(_) {
      any mound in @land.mounds {
        mound.at == alarm.caller.at and is_clear(mound, alarm.predator.at)
      }
    }
  }

  predators.alarms(@band, @prowlers)
}

spec fn is_clear(mound: Mound, spot: Spot) -> Bool {
  every side in mound.blind_sides {
    not band.is_behind_thorns(side, spot.x - mound.at.x, spot.y - mound.at.y)
  }
}

// This is worded from the rule, apart from the geometry that the game runs.
pub spec fn World.calls_softly(self, caller: Meerkat, predator: Predator) -> Bool {
  player = @meerkat(:you)
  @minding is some(minding)
    and caller.who == minding.who
    and caller.at == minding.post.at
    and caller.posture is :watching(_)
    and predator.mood is :stalking
    and is_beyond_four_spots(caller.at, predator.at)
    and is_beyond_four_spots(player.at, predator.at)
    and not @land.holes.has(player.at)
}

spec fn is_beyond_four_spots(a: Spot, b: Spot) -> Bool {
  (b.x - a.x) * (b.x - a.x) + (b.y - a.y) * (b.y - a.y) > 4 * 4
}

// Says whether that alarm is a minder's soft call. Any other is a bark.
pub fn World.is_soft(self, alarm: Alarm) -> Bool {
  claim result == @calls_softly(alarm.caller, alarm.predator)

  (caller, hunter, player) = (alarm.caller, alarm.predator, @meerkat(:you))
  caller.posture is :watching(_)
    and @minder_post(caller.who)?.at == caller.at
    and hunter.mood is :stalking
    and not caller.at.is_within(bark_range, hunter.at)
    and not player.at.is_within(bark_range, hunter.at)
    and not @land.holes.has(player.at)
}

fn World.spread_alarms(edit self) {
  claim harms_nobody(old @band, @band)

  // Just those who hear an alarm take fright, and nothing else about anyone changes. A minder stays
  // up through its own soft call.
  claim every i in 0..band.size {
    was = old @band[i]
    hears_alarm = (old self).alarms().any(alarm => {
      band.is_in_earshot(was, alarm.caller)
        and not (alarm.caller.who == was.who
          and (old self).calls_softly(alarm.caller, alarm.predator))
    })

    @band[i] == Meerkat { ..was, fright: if hears_alarm { 5 } else { was.fright } }
  }

  // **A soft call sets off no rush.** A predator that nobody barks at is left as it was.
  claim @prowlers.size == (old @prowlers).size and every i in 0..@prowlers.size {
    was = (old @prowlers)[i]
    @prowlers[i] == was or any alarm in (old self).alarms() {
      alarm.predator == was and not (old self).calls_softly(alarm.caller, was)
    }
  }

  alarms = @alarms()
  barks = alarms.filter(alarm => not @is_soft(alarm))
  minder = @minding?.who
  for edit meerkat in @band {
    heeded = if minder == meerkat.who { barks } else { alarms }
    if heeded.any(alarm => meerkat.hears(alarm.caller.at)) { meerkat.fright = fright_beats }
  }

  for edit predator in @prowlers {
    if barks.any(alarm => alarm.predator == predator) { predator.call_out() }
  }
}

spec fn spares_the_sheltered(ground: Land, before: [Meerkat], after: [Meerkat]) -> Bool {
  after.size == before.size and every i in 0..before.size {
    after[i].at == before[i].at
      and after[i].hearts <= before[i].hearts
      and (after[i] == before[i] or not ground.holes.has(before[i].at))
  }
}

// Nobody has changed jobs, or gone on watch.
spec fn keeps_jobs(before: [Meerkat], after: [Meerkat]) -> Bool {
  after.size == before.size and every i in 0..before.size {
    after[i].job == before[i].job
      and (after[i].posture is not :watching(_) or after[i].posture == before[i].posture)
  }
}

// The minding is as it was, unless its minder has been killed.
spec fn keeps_living_minder(before: World, after: World) -> Bool {
  after.minding == before.minding
    or (after.minding is none
      and before.minding is some(was)
      and after.meerkat(was.who).posture is :lost)
}

fn World.move_predators(edit self) {
  claim spares_the_sheltered(@land, old @band, @band)
  claim keeps_jobs(old @band, @band)
  claim if (old self).tells_digger_of_no_loss() { @tells_digger_of_no_loss() }
  claim starts_no_companion_digging(old @band, @band)
  claim every i in 0..@larder.morsels.size {
    @larder.morsels[i].fate == (old @larder).morsels[i].fate
  }

  claim larder.only_meals(old @larder, @larder)
  claim keeps_living_minder(old self, self)

  for index in 0..@prowlers.size {
    invariant keeps_living_minder(old self, self)

    if @prowlers[index].hunt(@land, @band) is some(victim) {
      @strike(victim, @prowlers[index].species)
    }
  }

  @prowlers.retain(predator => not predator.has_gone())
  @next_arrival -= if @is_tempting() { 1 + temptation } else { 1 }
  if @next_arrival <= 0 { @admit_predator() }
}

// Predators are drawn to the sand that flies from a deep hole, when no peeping warns them off.
fn World.is_tempting(self) -> Bool {
  @prowlers.is_empty() and @band.any(meerkat => {
    meerkat.posture is :digging
      and @larder.buried_at(meerkat.at)?.kind == :grub
      and band.peeper(@band, meerkat) is none
  })
}

fn World.strike(edit self, who: Who, species: Species) {
  proved require @meerkat(who).is_alive()

  @stand_up(who)
  edit victim = @band[Int(who)]
  victim.fright = fright_beats
  victim.lose_heart()
  if victim.is_alive() { return @events.push(:wounded(who, species)) }

  @events.push(:taken(who, species))
  if @minding?.who == who { @minding = none }
}

// If the band is spread along every edge, the predator waits for a later beat.
fn World.admit_predator(edit self) {
  entrances = land.all_spots().filter(spot => {
    spot.is_on_edge()
      and @band.all(meerkat => not meerkat.is_alive() or meerkat.at.steps_to(spot) >= arrival_steps)
  })

  entrance = @rng.choice(entrances) else return
  species = @rng.choice(Species.all) else panic("there are species")
  @prowlers.push(Predator { species, at: entrance, came_from: entrance })
  @next_arrival = @rng.between(@lull / 2, @lull * 3 / 2)
}
