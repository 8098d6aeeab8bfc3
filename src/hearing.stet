// What reaches the player's ears, which work even while she digs.
import ./band { Meerkat, Who }
import ./duty
import ./land { Bearing }
import ./predators { Alarm, Predator, Species }
import ./world { World }

// A bark says what kind of predator it is, and roughly which way it lies from the player.
pub data Bark { caller: Who, species: Species, bearing: Bearing }

// A minder's soft call also says how many steps it is from her.
pub data SoftCall { caller: Who, species: Species, bearing: Bearing, steps: Int }

pub type Sound = silence | peep(Who) | ragged_peep(Who) | soft_call(SoftCall) | bark(Bark)

// An alarm is a bark or a soft call.
pub fn Sound.is_alarm(self) -> Bool { self is :soft_call(_) | :bark(_) }

// Says whether an alarm starts with this sound. A bark that follows a soft call is a new one.
pub fn Sound.starts_alarm(self, before: Sound) -> Bool {
  @is_alarm() and (not before.is_alarm() or (before is :soft_call(_) and self is :bark(_)))
}

// The direction that an alarm names.
pub fn Sound.bearing(self) -> Bearing? {
  match self {
    :bark(bark) => bark.bearing
    :soft_call(call) => call.bearing
    :silence | :peep(_) | :ragged_peep(_) => none
  }
}

spec fn is_heard_alarm(listener: Meerkat, caller: Meerkat, predator: Predator) -> Bool {
  band.is_in_earshot(listener, caller)
    and predator.mood is not :leaving
    and band.is_in_view(caller, predator.at)
}

// The caller is in earshot and barks at a hunter of that species, which lies that way from the
// player.
spec fn is_true_bark(day: World, bark: Bark) -> Bool {
  player = day.meerkat(:you)
  any caller in day.band {
    caller.who == bark.caller and any predator in day.prowlers {
      is_heard_alarm(player, caller, predator)
        and not day.calls_softly(caller, predator)
        and bark.species == predator.species
        and land.is_bearing(bark.bearing.title, player.at, predator.at)
    }
  }
}

// The same goes for a soft call, whose hunter is just that many steps from her. No other that's
// being called is nearer.
spec fn is_true_soft_call(day: World, call: SoftCall) -> Bool {
  player = day.meerkat(:you)
  is_real = any caller in day.band {
    caller.who == call.caller and any predator in day.prowlers {
      is_heard_alarm(player, caller, predator)
        and day.calls_softly(caller, predator)
        and call.species == predator.species
        and land.is_bearing(call.bearing.title, player.at, predator.at)
        and call.steps == (predator.at.x - player.at.x).abs() + (predator.at.y - player.at.y).abs()
    }
  }

  is_real and every caller in day.band {
    every predator in day.prowlers {
      if is_heard_alarm(player, caller, predator) { call.steps <= player.at.steps_to(predator.at) }
    }
  }
}

// She hears the peeping of a real sentry, and silence only if there's none in earshot.
pub spec fn is_true_peeping(day: World, sound: Sound) -> Bool {
  player = day.meerkat(:you)
  match sound {
    :peep(who) | :ragged_peep(who) => any other in day.band {
      other.who == who and band.is_heard_on_watch(other, player)
    }
    :silence => every other in day.band { not band.is_heard_on_watch(other, player) }
    :soft_call(_) | :bark(_) => true
  }
}

// Besides that, she hears an alarm just when someone in earshot has a hunter in view,
// and a bark unless every such call is soft. The peeping is ragged just when that sentry's belly is
// down to 48.
pub spec fn is_true_sound(day: World, sound: Sound) -> Bool {
  hears_alarm = any caller in day.band {
    any predator in day.prowlers { is_heard_alarm(day.meerkat(:you), caller, predator) }
  }

  hears_bark = any caller in day.band {
    any predator in day.prowlers {
      is_heard_alarm(day.meerkat(:you), caller, predator) and not day.calls_softly(caller, predator)
    }
  }

  is_true_peeping(day, sound) and match sound {
    :silence => not hears_alarm
    :peep(who) => not hears_alarm and day.larder.belly(who) > 48
    :ragged_peep(who) => not hears_alarm and day.larder.belly(who) <= 48
    :soft_call(call) => not hears_bark and is_true_soft_call(day, call)
    :bark(bark) => is_true_bark(day, bark)
  }
}

// A bark drowns out a soft call, and either drowns out any peeping. Of several, she heeds the one
// about the nearest predator.
pub fn listen(day: World) -> Sound {
  claim is_true_sound(day, result)

  player = day.meerkat(:you)
  heard = day.alarms().filter(alarm => player.hears(alarm.caller.at))
  prove every caller in day.band {
    every predator in day.prowlers {
      if is_heard_alarm(player, caller, predator) { heard.has(Alarm { caller, predator }) }
    }
  }

  barks = heard.filter(alarm => not day.is_soft(alarm))
  if barks.min_by(alarm => player.at.steps_to(alarm.predator.at)) is some(alarm) {
    bearing = player.at.bearing_of(alarm.predator.at)
    return :bark(Bark { caller: alarm.caller.who, species: alarm.predator.species, bearing })
  }

  if heard.min_by(alarm => player.at.steps_to(alarm.predator.at)) is some(alarm) {
    prove day.band.has(alarm.caller) and day.prowlers.has(alarm.predator)
    call = SoftCall {
      caller: alarm.caller.who,
      species: alarm.predator.species,
      bearing: player.at.bearing_of(alarm.predator.at),
      steps: player.at.steps_to(alarm.predator.at),
    }

    prove is_true_soft_call(day, call)
    return :soft_call(call)
  }

  sentry = band.peeper(day.band, player) else return :silence
  if duty.is_restless(day.larder.belly(sentry.who)) {
    :ragged_peep(sentry.who)
  } else {
    :peep(sentry.who)
  }
}
