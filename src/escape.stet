// Which hole the player bolts for. Companions always take the nearest.
import ./land { Bearing, Land, Spot }

// A hole that's this near is one beat's run, so she takes it whichever way it lies.
const safe_steps = 2

// She'll run this much farther to avoid running at a hunter.
const detour_steps = 2

// Says whether the walk to that hole has more steps toward the alarm than against it.
fn lies_toward(from: Spot, hole: Spot, alarm: Bearing) -> Bool {
  (hole.x - from.x) * alarm.dx + (hole.y - from.y) * alarm.dy > 0
}

// `alarm` is the direction of the bark or the soft call that she hears, if any.
pub fn choose_hole(ground: Land, from: Spot, alarm: Bearing?) -> Spot {
  nearest = ground.nearest_hole(from)
  steps = from.steps_to(nearest)
  danger = alarm else return nearest
  if steps <= safe_steps or not lies_toward(from, nearest, danger) { return nearest }

  ground.holes
      .filter(
        hole => not lies_toward(from, hole, danger) and from.steps_to(hole) <= steps + detour_steps
      )
      .min_by(hole => (from.steps_to(hole), hole.y, hole.x))
    else nearest
}

// Says whether she'd choose the same hole from there whatever she heard.
pub fn is_foregone(ground: Land, from: Spot) -> Bool {
  Bearing.all.all(alarm => choose_hole(ground, from, alarm) == ground.nearest_hole(from))
}
