// Follows the companions from beat to beat, to catch one that paces.
import ./band
import ./land { Spot }
import ./world { World }

// Where everyone has been at each beat, since the player last moved, or began or ended a shift.
pub type Trails { beats: List<List<Spot>> = [], is_on_shift: Bool = false }

pub fn Trails.new() -> Trails { Trails {} }

// Call this after each beat.
pub fn Trails.expect_no_pacing(edit self, day: World) {
  player = day.meerkat(:you)
  is_on_shift = player.posture is :watching(_)
  has_moved = @beats.last() is some(spots) and spots[0] != player.at
  if has_moved or is_on_shift != @is_on_shift { @beats.clear() }
  @is_on_shift = is_on_shift
  @beats.push(day.band[..].map(meerkat => meerkat.at))
  if @beats.size < 10 { return }

  for who in band.companions {
    trail = @beats.last_items(10).map(spots => spots[Int(who)])
    expect trail[0] == trail[1] or trail[2..] != trail[..8]
  }
}
