import ./game { Game }
import ./hearing { Bark, SoftCall }

const bark = Bark { caller: :kito, species: :eagle, bearing: :north_west }

fn said(before: Sound, now: Sound) -> Text? { of_sound(now, before)?.0 }

test "the start and the end of peeping are told, but not its going on" {
  peeping = each(Sound.peep(:bibi), Sound.ragged_peep(:bibi))
  expect said(:silence, peeping) == "Bibi is peeping."
  expect said(peeping, :silence) == "The peeping has stopped."
  expect said(:peep(:bibi), peeping) is none and said(:silence, :silence) is none
}

test "a bark is told with its caller and direction, and only when it starts" {
  expect said(each(Sound.silence, Sound.peep(:bibi)), :bark(bark))
    == "Kito barks: eagle, north-west!"
  expect said(:silence, :bark(Bark { ..bark, caller: :you })) == "You bark: eagle, north-west!"
  expect said(:bark(bark), :bark(bark)) is none
}

test "a soft call is told once, when she begins to hear it, and so is a bark that follows" {
  call = SoftCall { caller: :kito, species: :eagle, bearing: :west, steps: 14 }
  expect said(each(Sound.silence, Sound.peep(:kito), Sound.bark(bark)), :soft_call(call))
    == "Kito calls softly: eagle, west."
  expect said(:soft_call(call), :soft_call(SoftCall { ..call, steps: 12 })) is none
  expect said(:soft_call(call), :peep(:kito)) is none
  expect said(:soft_call(call), :bark(bark)) == "Kito barks: eagle, north-west!"
}

test "a bark is reported once, however long it lasts" {
  var game = Game.new(3)
  while game.last_sound() is not :bark(_) { game.play(:look) }
  game.play(:look)
  game.play(:look)
  expect game.sounds.last_items(3).all(sound => sound is :bark(_))
  expect game.lines.count(line => line.text.contains("bark")) == 1
}
