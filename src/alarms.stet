// Barks and soft calls, and what they do to the band and to a hunter.
part of world

// How long a companion stays frightened after the last alarm that it heard.
const fright_beats = 5

// A hunter that's this near to a minder or to the player gets a bark, and not a soft call.
const bark_range = 4

// The alarms that are being called right now.
pub fn World.alarms(self) -> List<Alarm> {
  // No sentry warns of what's behind the thorns of the mound under its feet.
  claim every alarm in result {
    if alarm.caller.posture is :watching(_) {
      any mound in @land.mounds {
        mound.at == alarm.caller.at and is_clear(mound, alarm.predator.at)
      }
    }
  }

  predators.alarms(@band, @prowlers)
}

// Says whether that alarm is a minder's soft call. Any other is a bark.
pub fn World.is_soft(self, alarm: Alarm) -> Bool {
  claim result == @calls_softly(alarm.caller, alarm.predator)

  (caller, hunter, player) = (alarm.caller, alarm.predator, @meerkat(:you))
  caller.posture is :watching(_)
    and @minder_post(caller.who)?.at == caller.at
    and hunter.mood is :stalking
    and not caller.at.is_within(bark_range, hunter.at)
    and not player.at.is_within(bark_range, hunter.at)
    and not @land.holes.has(player.at)
}

fn World.spread_alarms(edit self) {
  claim harms_nobody(old @band, @band)

  // Just those who hear an alarm take fright, and nothing else about anyone changes. A minder stays
  // up through its own soft call.
  claim every i in 0..band.size {
    was = old @band[i]
    hears_alarm = (old self).alarms().any(alarm => {
      band.is_in_earshot(was, alarm.caller)
        and not (alarm.caller.who == was.who
          and (old self).calls_softly(alarm.caller, alarm.predator))
    })

    @band[i] == Meerkat { ..was, fright: if hears_alarm { 5 } else { was.fright } }
  }

  // **A soft call sets off no rush.** A predator that nobody barks at is left as it was.
  claim @prowlers.size == (old @prowlers).size and every i in 0..@prowlers.size {
    was = (old @prowlers)[i]
    @prowlers[i] == was or any alarm in (old self).alarms() {
      alarm.predator == was and not (old self).calls_softly(alarm.caller, was)
    }
  }

  alarms = @alarms()
  barks = alarms.filter(alarm => not @is_soft(alarm))
  minder = @minding?.who
  for edit meerkat in @band {
    heeded = if minder == meerkat.who { barks } else { alarms }
    if heeded.any(alarm => meerkat.hears(alarm.caller.at)) { meerkat.fright = fright_beats }
  }

  for edit predator in @prowlers {
    if barks.any(alarm => alarm.predator == predator) { predator.call_out() }
  }
}

// The rest of this file defines the terms that the claims use.

spec fn is_clear(mound: Mound, spot: Spot) -> Bool {
  every side in mound.blind_sides {
    not band.is_behind_thorns(side, spot.x - mound.at.x, spot.y - mound.at.y)
  }
}

// This is worded from the rule, apart from the geometry that the game runs.
pub spec fn World.calls_softly(self, caller: Meerkat, predator: Predator) -> Bool {
  player = @meerkat(:you)
  @minding is some(minding)
    and caller.who == minding.who
    and caller.at == minding.post.at
    and caller.posture is :watching(_)
    and predator.mood is :stalking
    and is_beyond_four_spots(caller.at, predator.at)
    and is_beyond_four_spots(player.at, predator.at)
    and not @land.holes.has(player.at)
}

spec fn is_beyond_four_spots(a: Spot, b: Spot) -> Bool {
  (b.x - a.x) * (b.x - a.x) + (b.y - a.y) * (b.y - a.y) > 4 * 4
}
