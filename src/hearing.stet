// What reaches the player's ears, which work even while she digs.
import ./band { Who }
import ./duty
import ./predators { Species }
import ./world { World }

// A bark says what kind of predator it is, and roughly which way it lies from the player.
pub data Bark { caller: Who, species: Species, bearing: Text }

pub type Sound = silence | peep(Who) | ragged_peep(Who) | alarm(Bark)

// An alarm drowns out any peeping. Of several, she heeds the one about the nearest predator.
pub fn listen(day: World) -> Sound {
  player = day.meerkat(:you)
  heard = day.alarms().filter(alarm => player.hears(alarm.caller.at))
  if heard.min_by(alarm => player.at.steps_to(alarm.predator.at)) is some(alarm) {
    bearing = player.at.bearing_of(alarm.predator.at)
    return :alarm(Bark { caller: alarm.caller.who, species: alarm.predator.species, bearing })
  }

  sentry = band.peeper(day.band, player) else return :silence
  if duty.is_restless(day.larder.belly(sentry.who)) {
    :ragged_peep(sentry.who)
  } else {
    :peep(sentry.who)
  }
}
