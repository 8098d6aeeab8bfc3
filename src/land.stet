// The ground that the band forages on in one day, and its geometry.
import random { Rng }

pub const width = 27
pub const height = 17

pub type Column = Int where 0 <= it < width
pub type Row = Int where 0 <= it < height
pub data Spot { x: Column, y: Row }

pub const middle = Spot { x: width / 2, y: height / 2 }

pub table Side | dx: Int | dy: Int {
  north        | 0       | -1
  east         | 1       | 0
  south        | 0       | 1
  west         | -1      | 0
}

pub table Bearing | title: Str   | dx: Int | dy: Int {
  north           | "north"      | 0       | -1
  north_east      | "north-east" | 1       | -1
  east            | "east"       | 1       | 0
  south_east      | "south-east" | 1       | 1
  south           | "south"      | 0       | 1
  south_west      | "south-west" | -1      | 1
  west            | "west"       | -1      | 0
  north_west      | "north-west" | -1      | -1
  right_here      | "right here" | 0       | 0
}

// Returns none at the edge of the land.
pub fn Spot.neighbor(self, side: Side) -> Spot? {
  Spot { x: try Column.of(@x + side.dx), y: try Row.of(@y + side.dy) }
}

pub fn Spot.is_on_edge(self) -> Bool { Side.all.any(side => @neighbor(side) is none) }

// Nobody moves diagonally, so this is the length of the walk.
pub fn Spot.steps_to(self, other: Spot) -> Int { (other.x - @x).abs() + (other.y - @y).abs() }

// Takes up to that many steps, each along whichever way there's farther to go.
pub fn Spot.toward(self, goal: Spot, steps: Size) -> Spot {
  claim result.steps_to(goal) == max(@steps_to(goal) - steps, 0)
  claim @steps_to(result) <= steps

  var x: Int = @x, y: Int = @y
  for done in 0..steps {
    invariant (goal.x - x).abs() + (goal.y - y).abs() == max(@steps_to(goal) - done, 0)
    invariant (x - @x).abs() + (y - @y).abs() <= done

    if (goal.x - x).abs() >= (goal.y - y).abs() {
      x += (goal.x - x).sign()
    } else {
      y += (goal.y - y).sign()
    }
  }

  Spot { x, y }
}

// Measures in a straight line, as sight and sound travel.
pub fn Spot.is_within(self, range: u8, other: Spot) -> Bool {
  dx = other.x - @x
  dy = other.y - @y
  dx * dx + dy * dy <= Int(range) * Int(range)
}

// Takes a step as `toward` does, but along the other way if that one would be out of range of
// `center`.
pub fn Spot.step_within(self, range: u8, center: Spot, goal: Spot) -> Spot {
  proved require center.is_within(range, self) and center.is_within(range, goal)

  claim result.steps_to(goal) == max(@steps_to(goal) - 1, 0) and @steps_to(result) <= 1

  // Between two spots that are in range, one way or the other always is.
  claim center.is_within(range, result)

  next = @toward(goal, 1)
  if center.is_within(range, next) { return next }

  // That step leads outward, so the other has to lead inward, or the goal would be out of range
  // too.
  other =
    @toward(if next.x == @x { Spot { x: goal.x, y: @y } } else { Spot { x: @x, y: goal.y } }, 1)
  proof nearer_is_within(range, center, next, self)
  proof nearer_is_within(range, center, next, goal)
  proof nearer_is_within(range, center, other, self)
  other
}

proof fn nearer_is_within(range: u8, center: Spot, inner: Spot, outer: Spot) {
  claim if center.is_within(range, outer)
      and (inner.x - center.x).abs() <= (outer.x - center.x).abs()
      and (inner.y - center.y).abs() <= (outer.y - center.y).abs() {
    center.is_within(range, inner)
  }

  // Neither half of the distance can be the greater.
  squares_keep_order(inner.x - center.x, outer.x - center.x)
  squares_keep_order(inner.y - center.y, outer.y - center.y)
}

proof fn squares_keep_order(a: Int, b: Int) {
  claim if a.abs() <= b.abs() { a * a <= b * b }
}

// Says whether `other` is in the quarter of the land on that side, counting both its diagonals.
pub fn Spot.has_on_side(self, side: Side, other: Spot) -> Bool {
  dx = other.x - @x
  dy = other.y - @y
  ahead = dx * side.dx + dy * side.dy
  ahead > 0 and ahead >= (dx * side.dy + dy * side.dx).abs()
}

// This is worded from the compass, apart from the geometry that the game runs. A way has a single
// name if it goes at least twice as far in that direction as it does across.
pub spec fn is_bearing(name: Str, from: Spot, to: Spot) -> Bool {
  north = from.y - to.y
  east = to.x - from.x
  is_slanted = north.abs() < 2 * east.abs() and east.abs() < 2 * north.abs()
  match name {
    "north" => north > 0 and north >= 2 * east.abs()
    "south" => north < 0 and -north >= 2 * east.abs()
    "east" => east > 0 and east >= 2 * north.abs()
    "west" => east < 0 and -east >= 2 * north.abs()
    "north-east" => is_slanted and north > 0 and east > 0
    "north-west" => is_slanted and north > 0 and east < 0
    "south-east" => is_slanted and north < 0 and east > 0
    "south-west" => is_slanted and north < 0 and east < 0
    "right here" => from == to
    else => false
  }
}

// Returns the rough direction of `other`.
pub fn Spot.bearing_of(self, other: Spot) -> Bearing {
  claim is_bearing(result.title, self, other)

  dx = other.x - @x
  dy = other.y - @y
  east = if dx.abs() * 2 > dy.abs() { dx.sign() } else { 0 }
  south = if dy.abs() * 2 > dx.abs() { dy.sign() } else { 0 }
  Bearing.all.first_where(bearing => bearing.dx == east and bearing.dy == south)
    else panic("each pair of signs has a bearing")
}

// A lookout. Thorn trees hide everything on its blind sides.
pub data Mound { at: Spot, blind_sides: List<Side> }

pub data Land { mounds: List<Mound>, holes: List<Spot> }

// Mounds and holes are scattered around these places, which are far enough apart that no two can
// end up together, and no spot is very far from shelter.
const mound_sites = [(7, 5), (19, 5), (7, 11), (19, 11)]
const hole_sites = [(2, 2), (13, 2), (24, 2), (2, 14), (13, 14), (24, 14)]

fn near(site: (Int, Int), edit rng: Rng) -> Spot {
  Spot { x: site.0 + rng.between(-1, 1), y: site.1 + rng.between(-1, 1) }
}

// The band's burrow, in the middle, is a bolt hole too. There's also one at the foot of each mound,
// or an eagle would outfly the sentry that called it out.
pub fn Land.new(edit rng: Rng) -> Land {
  var mounds = List<Mound>(), holes: List<Spot> = [middle]
  for site in mound_sites {
    at = near(site, edit rng)
    sides = rng.sample(Side.all, 3)
    mounds.push(Mound { at, blind_sides: copy sides[..rng.between(1, 2)] })
    holes.push(at.neighbor(sides[2]) else panic("no mound is on the edge"))
  }

  for site in hole_sites { holes.push(near(site, edit rng)) }

  Land { mounds, holes }
}

pub fn Land.mound_at(self, spot: Spot) -> Mound? { @mounds.first_where(mound => mound.at == spot) }

pub fn Land.nearest_hole(self, spot: Spot) -> Spot {
  claim @holes.has(result) and every hole in @holes { spot.steps_to(result) <= spot.steps_to(hole) }

  @holes.min_by(hole => hole.steps_to(spot)) else panic("the burrow is a hole")
}

pub fn Land.has_thorns_at(self, spot: Spot) -> Bool {
  @mounds.any(mound => mound.blind_sides.any(side => mound.at.neighbor(side) == spot))
}

pub fn Land.is_open_sand(self, spot: Spot) -> Bool {
  not @holes.has(spot) and @mound_at(spot) is none and not @has_thorns_at(spot)
}

pub fn all_spots() -> List<Spot> {
  var spots = List<Spot>()
  for y in 0..height {
    for x in 0..width { spots.push(Spot { x, y }) }
  }

  spots
}
