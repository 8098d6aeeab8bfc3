import random

test "the land ends at its edges" {
  corner = Spot { x: 0, y: height - 1 }
  expect corner.neighbor(:west) is none and corner.neighbor(:south) is none
  expect corner.neighbor(:east) == Spot { x: 1, y: height - 1 }
  expect corner.neighbor(:north) == Spot { x: 0, y: height - 2 }
}

test "every mound has a blind side and a clear one, and shelter is never far" (seed: u32) {
  var rng = random.new(seed)
  land = Land.new(edit rng)
  for mound in land.mounds {
    expect 1 <= mound.blind_sides.size <= 2
    expect land.nearest_hole(mound.at).steps_to(mound.at) == 1
  }

  expect land.holes.all(hole => not land.has_thorns_at(hole))
  expect all_spots().all(spot => land.holes.any(hole => hole.steps_to(spot) <= 11))
}

test "a walk takes the shortest way, and stops at its goal" (from: Spot, goal: Spot, steps: u8) {
  reached = from.toward(goal, steps)
  expect reached.steps_to(goal) == max(from.steps_to(goal) - steps, 0)
  expect from.steps_to(reached) <= steps
}

test "a bearing names one of eight directions" {
  expect middle.bearing_of(Spot { x: 14, y: 0 }).title == "north"
  expect middle.bearing_of(Spot { x: 9, y: 11 }).title == "south-west"
  expect middle.bearing_of(Spot { x: 20, y: 5 }).title == "east"
}

test "no two mounds share a spot, and thorns grow on just their blind sides" (seed: u32) {
  var rng = random.new(seed)
  land = Land.new(edit rng)
  for mound in land.mounds {
    expect land.mounds.count(other => other.at == mound.at) == 1
    for (side, right, down) in [
      (Side.north, 0, -1),
      (:east, 1, 0),
      (:south, 0, 1),
      (:west, -1, 0),
    ] {
      beside = Spot { x: mound.at.x + right, y: mound.at.y + down }
      expect land.has_thorns_at(beside) == mound.blind_sides.has(side)
    }
  }
}
