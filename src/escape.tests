// Holes are given by how far east and south of the player they are.
fn spot(offset: (Int, Int)) -> Spot {
  Spot { x: land.middle.x + offset.0, y: land.middle.y + offset.1 }
}

fn choice(holes: [(Int, Int)], alarm: Bearing?) -> (Int, Int) {
  hole =
    choose_hole(Land { mounds: [], holes: holes.map(offset => spot(offset)) }, land.middle, alarm)
  (hole.x - land.middle.x, hole.y - land.middle.y)
}

test "she takes the nearest hole, unless it lies toward the alarm" {
  expect choice([(-4, 0), (3, 0)], each(Bearing.north_east, :east, :south_east)) == (-4, 0)
  expect choice([(-4, 0), (3, 0)], each(Bearing.north, :south, :west, :right_here)) == (3, 0)
  expect choice([(-4, 0), (3, 0)], none) == (3, 0)
}

test "a hole within 2 steps is taken, whichever way it lies" {
  expect choice([(-3, 0), (2, 0)], :east) == (2, 0)
  expect choice([(-1, 0), (0, 0)], each(Bearing.all)) == (0, 0)
}

test "she runs at most 2 steps farther" {
  expect choice([(3, 0), (-5, 0)], :east) == (-5, 0)
  expect choice([(3, 0), (-6, 0)], :east) == (3, 0)
  expect choice([(3, 0), (1, 3)], :east) == (3, 0)
  expect choice([(3, 0)], :east) == (3, 0)
}

test "a hole with as many steps against the alarm as toward it doesn't lie toward it" {
  expect choice([(-2, 2), (5, 0)], :north_west) == (-2, 2)
  expect choice([(-3, 2), (6, 0)], :north_west) == (6, 0)
}

test "of the other holes she takes the nearest, then the northernmost, then the westernmost" {
  var holes: List<(Int, Int)> = [(0, 3), (0, -5), (-4, 0), (3, -1), (2, -2), (-2, -2)]
  holes.swap(0, each(0..6))
  expect choice(holes, :south) == (-2, -2)
}

test "of two nearest holes she takes the one that she always did, unless it lies toward the alarm" {
  expect choice([(0, 3), (0, -3)], each(Bearing.east, :north)) == (0, 3)
  expect choice([(0, 3), (0, -3)], :south) == (0, -3)
}

test "the choice is foregone just when no alarm could change it" {
  (near, far, is_fixed) = each((2, -3, true), (3, -5, false), (3, -6, true), (3, 5, true))
  ground = Land { mounds: [], holes: [spot((near, 0)), spot((far, 0))] }
  expect is_foregone(ground, land.middle) == is_fixed
}
