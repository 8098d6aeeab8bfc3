// What reaches the player's ears, which work even while she digs.
import ./band { Who }
import ./duty
import ./world { World }

pub type Sound = silence | peep(Who) | ragged_peep(Who)

pub fn listen(day: World) -> Sound {
  sentry = band.peeper(day.band, day.meerkat(:you)) else return :silence
  if duty.is_restless(day.larder.belly(sentry.who)) {
    :ragged_peep(sentry.who)
  } else {
    :peep(sentry.who)
  }
}
