// What reaches the player's ears, which work even while she digs.
import ./band { Meerkat, Who }
import ./duty
import ./land
import ./predators { Predator, Species }
import ./world { World }

// A bark says what kind of predator it is, and roughly which way it lies from the player.
pub data Bark { caller: Who, species: Species, bearing: Text }

pub type Sound = silence | peep(Who) | ragged_peep(Who) | alarm(Bark)

spec fn is_heard_warning(listener: Meerkat, caller: Meerkat, predator: Predator) -> Bool {
  band.is_in_earshot(listener, caller)
    and predator.mood is not :leaving
    and band.is_in_view(caller, predator.at)
}

// The caller is in earshot and sees a hunter of that species, which lies that way from the player.
spec fn is_true_bark(day: World, bark: Bark) -> Bool {
  player = day.meerkat(:you)
  any caller in day.band {
    caller.who == bark.caller and any predator in day.prowlers {
      is_heard_warning(player, caller, predator)
        and bark.species == predator.species
        and land.is_bearing(bark.bearing, player.at, predator.at)
    }
  }
}

// She hears the peeping of a real sentry, and silence only if there's none in earshot.
pub spec fn is_true_peeping(day: World, sound: Sound) -> Bool {
  player = day.meerkat(:you)
  match sound {
    :peep(who) | :ragged_peep(who) => any other in day.band {
      other.who == who and band.is_heard_on_watch(other, player)
    }
    :silence => every other in day.band { not band.is_heard_on_watch(other, player) }
    :alarm(_) => true
  }
}

// Besides that, she hears an alarm just when someone in earshot has a hunter in view, and the
// peeping is ragged just when that sentry's belly is down to 48.
pub spec fn is_true_sound(day: World, sound: Sound) -> Bool {
  is_warned = any caller in day.band {
    any predator in day.prowlers { is_heard_warning(day.meerkat(:you), caller, predator) }
  }

  is_true_peeping(day, sound) and (sound is :alarm(_)) == is_warned and match sound {
    :silence => true
    :peep(who) => day.larder.belly(who) > 48
    :ragged_peep(who) => day.larder.belly(who) <= 48
    :alarm(bark) => is_true_bark(day, bark)
  }
}

// An alarm drowns out any peeping. Of several, she heeds the one about the nearest predator.
pub fn listen(day: World) -> Sound {
  claim is_true_sound(day, result)

  player = day.meerkat(:you)
  heard = day.alarms().filter(alarm => player.hears(alarm.caller.at))
  if heard.min_by(alarm => player.at.steps_to(alarm.predator.at)) is some(alarm) {
    bearing = player.at.bearing_of(alarm.predator.at)
    return :alarm(Bark { caller: alarm.caller.who, species: alarm.predator.species, bearing })
  }

  sentry = band.peeper(day.band, player) else return :silence
  if duty.is_restless(day.larder.belly(sentry.who)) {
    :ragged_peep(sentry.who)
  } else {
    :peep(sentry.who)
  }
}
