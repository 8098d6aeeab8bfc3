import random

fn at(x: Int, y: Int) -> Spot { Spot { x, y } }

// A day with only this food, and the player at (10, 8).
fn scene(food: [(Kind, Spot)]) -> World {
  var day = World.new(random.new(1), [30; band.size])
  day.larder = Larder.new(food, [30; band.size])
  day.band[0].at = at(10, 8)
  day
}

fn World.repeat(edit self, action: Action, beats: Int) {
  for _ in 0..beats { @play(action) }
}

test "a grub takes a long dig, and is eaten as it comes up" {
  var day = scene([(:grub, at(10, 8))])
  day.repeat(:dig, 14)
  expect day.meerkat(:you).posture is :digging and day.larder.belly(:you) == 26
  day.play(:dig)
  expect day.meerkat(:you).posture is :upright and day.larder.belly(:you) == 61
  expect day.play(:dig) fails :nothing_buried
}

test "looking up costs some of the dig" {
  var day = scene([(:grub, at(10, 8))])
  day.repeat(:dig, 6)
  day.repeat(:look, 2)
  expect day.larder.buried_at(at(10, 8))?.dug == 2
}

test "a scorpion is carried until it's eaten, and stops you digging" {
  var day = scene([(:scorpion, at(10, 8)), (:beetle, at(11, 8))])
  expect day.play(:eat) fails :no_scorpion
  day.repeat(:dig, 6)
  day.play(:walk(:east))
  expect day.play(:dig) fails :mouth_full
  expect day.larder.belly(:you) == 28 and day.beat == 7
  day.play(:eat)
  expect day.larder.belly(:you) == 48
}

test "food is buried only in open sand, one morsel to a spot" (seed: u32) {
  day = World.new(random.new(seed), [30; band.size])
  spots = day.larder.morsels.map(morsel => morsel.at)
  expect spots.all(spot => day.land.is_open_sand(spot) and spots.count(other => other == spot) == 1)
}

test "you can keep watch only on a mound, and get its blind sides" {
  var day = scene([])
  expect day.play(:watch) fails :not_on_mound
  mound = day.land.mounds[0]
  day.band[0].at = mound.at
  day.play(:watch)
  expect day.meerkat(:you).posture == :watching(mound.blind_sides)
  day.play(:look)
  expect day.meerkat(:you).posture is :upright
}
