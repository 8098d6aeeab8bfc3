// Which hole the player bolts for. Companions always take the nearest.
import ./land { Bearing, Land, Spot }

// A hole that's this near is one beat's run, so she takes it whichever way it lies.
const safe_steps = 2

// She'll run this much farther to avoid running at a hunter.
const detour_steps = 2

// This is worded from the rule and the alarm's name, apart from the geometry that the game runs.
spec fn is_toward(from: Spot, hole: Spot, alarm: Bearing) -> Bool {
  (north, south) = (max(from.y - hole.y, 0), max(hole.y - from.y, 0))
  (west, east) = (max(from.x - hole.x, 0), max(hole.x - from.x, 0))
  match alarm.title {
    "north" => north > south
    "south" => south > north
    "east" => east > west
    "west" => west > east
    "north-east" => north + east > south + west
    "north-west" => north + west > south + east
    "south-east" => south + east > north + west
    "south-west" => south + west > north + east
    else => false
  }
}

// It's a real hole, and no other is more than 2 steps nearer.
pub spec fn is_near_enough(ground: Land, from: Spot, hole: Spot) -> Bool {
  ground.holes.has(hole)
    and every other in ground.holes { from.steps_to(hole) <= from.steps_to(other) + 2 }
}

// Says whether the walk to that hole has more steps toward the alarm than against it.
fn lies_toward(from: Spot, hole: Spot, alarm: Bearing) -> Bool {
  claim result == is_toward(from, hole, alarm)

  (hole.x - from.x) * alarm.dx + (hole.y - from.y) * alarm.dy > 0
}

// `alarm` is the direction of the alarm that she hears, if any.
pub fn choose_hole(ground: Land, from: Spot, alarm: Bearing?) -> Spot {
  claim is_near_enough(ground, from, result)

  // She passes up the nearest hole just when it's toward an alarm and more than 2 steps away, and
  // another will do. She takes the nearest of those, then the northernmost, then the westernmost.
  claim {
    usual = ground.nearest_hole(from)
    if alarm is some(way)
        and from.steps_to(usual) > 2
        and is_toward(from, usual, way)
        and any hole in ground.holes {
          not is_toward(from, hole, way) and from.steps_to(hole) <= from.steps_to(usual) + 2
        } {
      not is_toward(from, result, way) and every hole in ground.holes {
        is_toward(from, hole, way)
          or (from.steps_to(result), result.y, result.x) <= (from.steps_to(hole), hole.y, hole.x)
      }
    } else {
      result == usual
    }
  }

  // A hole that she could reach in this beat is never passed up.
  claim every hole in ground.holes {
    if from.steps_to(hole) <= 2 { from.steps_to(result) <= from.steps_to(hole) }
  }

  nearest = ground.nearest_hole(from)
  steps = from.steps_to(nearest)
  danger = alarm else return nearest
  if steps <= safe_steps or not lies_toward(from, nearest, danger) { return nearest }

  ground.holes
      .filter(
        hole => not lies_toward(from, hole, danger) and from.steps_to(hole) <= steps + detour_steps
      )
      .min_by(hole => (from.steps_to(hole), hole.y, hole.x))
    else nearest
}

// Says whether she'd choose the same hole from there whatever she heard.
pub fn is_foregone(ground: Land, from: Spot) -> Bool {
  Bearing.all.all(alarm => choose_hole(ground, from, alarm) == ground.nearest_hole(from))
}
