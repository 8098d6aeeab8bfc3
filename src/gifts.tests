// Who gets a scorpion that's given away, and what it buys. For the favor, see favors.tests.
import ./game { Game, world_of }
import ./seat { Seat, expect_all }

test "a scorpion buys a shift from a companion that it fills, and feeds only that one" {
  var day = scorpion_scene(bellies(bibi: 50))
  expect day.play(:give) fails :nobody_near
  day.member(:bibi).at = at(10, 6)
  day.play(:give)
  expect Who.all.map(who => day.larder.belly(who))
    == bellies(you: 28, bibi: 68, kito: 28, moss: 28, zuri: 28)
  expect day.play(each(:give, :eat)) fails :no_scorpion
  day.repeat(:look, 8)
  expect day.sentries() == [:bibi]
}

test "a scorpion buys nothing from a companion that's still not well fed" {
  var day = scorpion_scene(bellies(bibi: 40))
  day.member(:bibi).at = at(10, 6)
  day.play(:give)
  expect day.meerkat(:bibi).job is :forage
}

test "a gift goes to the nearest, then to the fullest, and never to the dead" {
  var day = scorpion_scene(bellies(bibi: 20, kito: 40, moss: 50, zuri: 55))
  day.member(:bibi).at = at(9, 8)
  day.member(:kito).at = at(11, 8)
  day.member(:moss).at = at(12, 8)
  day.member(:zuri).at = at(10, 8)
  day.kill(:zuri)
  expect day.gift_taker() == :kito
}

test "a gift goes to the companion that was named, though the beat empties both bellies" {
  var day = scorpion_scene(bellies(bibi: 2, kito: 3))
  day.repeat(:look, 2)
  day.member(:bibi).at = at(9, 8)
  day.member(:kito).at = at(11, 8)
  expect day.gift_taker() == :kito
  day.play(:give)
  expect day.larder.morsels[0].fate == :eaten(:kito)
}

test "a gift doesn't reach three steps" {
  var day = scorpion_scene(bellies(bibi: 50))
  day.member(:bibi).at = at(11, 6)
  expect day.play(:give) fails :nobody_near
}

test "a sentry's gift reaches a companion on her blind side" {
  var day = scorpion_scene(bellies(bibi: 50))
  day.land.mounds[0] = Mound { at: at(10, 8), blind_sides: [:south] }
  day.play(:watch)
  day.member(:bibi).at = at(10, 9)
  day.play(:give)
  expect day.events.has(:gave_scorpion(:bibi))
}

test "nobody is offered a gift while the player has no scorpion" {
  game = Game.new(1)
  expect world_of(game).gift_taker() is not none and game.gift_taker() is none
}

test "the roster says who would get my scorpion, or that nobody is in reach" {
  var seat = Seat.new(191, has_clock: false)
  expect_all(seat.tap("\rkdddddd"), ["Dusk in 173", "g gives it to Kito"])
  expect_all(seat.tap("llllll"), ["Dusk in 167", "Nobody's in reach for g"])
}
