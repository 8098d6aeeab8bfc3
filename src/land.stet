// The ground that the band forages on in one day, and its geometry.
import random { Rng }

pub const width = 27
pub const height = 17

pub type Column = Int where 0 <= it < width
pub type Row = Int where 0 <= it < height
pub data Spot { x: Column, y: Row }

pub const middle = Spot { x: width / 2, y: height / 2 }

pub table Side | dx: Int | dy: Int {
  north        | 0       | -1
  east         | 1       | 0
  south        | 0       | 1
  west         | -1      | 0
}

// Returns none at the edge of the land.
pub fn Spot.neighbor(self, side: Side) -> Spot? {
  Spot { x: try Column.of(@x + side.dx), y: try Row.of(@y + side.dy) }
}

// Nobody moves diagonally, so this is the length of the walk.
pub fn Spot.steps_to(self, other: Spot) -> Int { (other.x - @x).abs() + (other.y - @y).abs() }

// Takes up to that many steps, each along whichever way there's farther to go.
pub fn Spot.toward(self, goal: Spot, steps: Size) -> Spot {
  var x: Int = @x, y: Int = @y
  for _ in 0..steps {
    if (goal.x - x).abs() >= (goal.y - y).abs() {
      x += (goal.x - x).sign()
    } else {
      y += (goal.y - y).sign()
    }
  }

  Spot { x, y }
}

// Measures in a straight line, as sight and sound travel.
pub fn Spot.is_within(self, range: u8, other: Spot) -> Bool {
  dx = other.x - @x
  dy = other.y - @y
  dx * dx + dy * dy <= Int(range) * Int(range)
}

// Says whether `other` is in the quarter of the land on that side, counting both its diagonals.
pub fn Spot.has_on_side(self, side: Side, other: Spot) -> Bool {
  dx = other.x - @x
  dy = other.y - @y
  ahead = dx * side.dx + dy * side.dy
  ahead > 0 and ahead >= (dx * side.dy + dy * side.dx).abs()
}

// A lookout. Thorn trees hide everything on its blind sides.
pub data Mound { at: Spot, blind_sides: List<Side> }

pub type Land { pub readonly mounds: List<Mound>, pub readonly holes: List<Spot> }

// Mounds and holes are scattered around these places, which are far enough apart that no two can
// end up together, and no spot is very far from shelter.
const mound_sites = [(7, 5), (19, 5), (7, 11), (19, 11)]
const hole_sites = [(3, 3), (13, 2), (23, 3), (3, 13), (13, 14), (23, 13)]

fn near(site: (Int, Int), edit rng: Rng) -> Spot {
  Spot { x: site.0 + rng.between(-1, 1), y: site.1 + rng.between(-1, 1) }
}

// The band's burrow, in the middle, is a bolt hole too.
pub fn Land.new(edit rng: Rng) -> Land {
  var mounds = List<Mound>(), holes: List<Spot> = [middle]
  for site in mound_sites {
    blind_count = rng.between(1, 2)
    mounds.push(Mound { at: near(site, edit rng), blind_sides: rng.sample(Side.all, blind_count) })
  }

  for site in hole_sites { holes.push(near(site, edit rng)) }

  Land { mounds, holes }
}

pub fn Land.mound_at(self, spot: Spot) -> Mound? { @mounds.first_where(mound => mound.at == spot) }

pub fn Land.has_thorns_at(self, spot: Spot) -> Bool {
  @mounds.any(mound => mound.blind_sides.any(side => mound.at.neighbor(side) == spot))
}

pub fn Land.is_open_sand(self, spot: Spot) -> Bool {
  not @holes.has(spot) and @mound_at(spot) is none and not @has_thorns_at(spot)
}

pub fn all_spots() -> List<Spot> {
  var spots = List<Spot>()
  for y in 0..height {
    for x in 0..width { spots.push(Spot { x, y }) }
  }

  spots
}
