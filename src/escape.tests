// Bolting: which hole b runs for, keeping to it, and how the screen shows it.
import ./bots
import ./game { Game, aim_bolt }
import ./seat { Seat, expect_all, map_of, marked_holes }

// Holes are given by how far east and south of the player they are.
fn spot(offset: (Int, Int)) -> Spot {
  Spot { x: land.middle.x + offset.0, y: land.middle.y + offset.1 }
}

fn choice(holes: [(Int, Int)], alarm: Bearing?) -> (Int, Int) {
  hole =
    choose_hole(Land { mounds: [], holes: holes.map(offset => spot(offset)) }, land.middle, alarm)
  (hole.x - land.middle.x, hole.y - land.middle.y)
}

// Counts the steps of the walk, one at a time, against the words that name the alarm's direction.
fn walks_toward(from: Spot, hole: Spot, direction: Str) -> Bool {
  var at = from, balance = 0
  while at != hole {
    next = at.toward(hole, 1)
    for side in land.Side.all.filter(side => direction.contains(side.name)) {
      if at.neighbor(side) == next { balance += 1 }
      if next.neighbor(side) == at { balance -= 1 }
    }

    at = next
  }

  balance > 0
}

// Works out a new bolt's hole from the rule's words.
pub fn expected_hole(game: Game) -> Spot {
  from = game.player().at
  nearest = game.land().holes.sorted_by(hole => from.steps_to(hole))[0]
  direction = match game.last_sound() {
    :bark(bark) => bark.bearing.title
    :soft_call(call) => call.bearing.title
    else => return nearest
  }

  if from.steps_to(nearest) > 2 and walks_toward(from, nearest, direction) {
    for hole in game.land().holes.sorted_by(hole => (from.steps_to(hole), hole.y, hole.x)) {
      is_near_enough = from.steps_to(hole) - from.steps_to(nearest) <= 2
      if is_near_enough and not walks_toward(from, hole, direction) { return hole }
    }
  }

  nearest
}

// ---- Choosing the hole

test "she takes the nearest hole, unless it lies toward the alarm" {
  expect choice([(-4, 0), (3, 0)], each(Bearing.north_east, :east, :south_east)) == (-4, 0)
  expect choice([(-4, 0), (3, 0)], each(Bearing.north, :south, :west, :right_here)) == (3, 0)
  expect choice([(-4, 0), (3, 0)], none) == (3, 0)
}

test "a hole within 2 steps is taken, whichever way it lies" {
  expect choice([(-3, 0), (2, 0)], :east) == (2, 0)
  expect choice([(-1, 0), (0, 0)], each(Bearing.all)) == (0, 0)
}

test "to turn away from an alarm, she runs at most 2 steps farther" {
  expect choice([(3, 0), (-5, 0)], :east) == (-5, 0)
  expect choice([(3, 0), (-6, 0)], :east) == (3, 0)
  expect choice([(3, 0), (1, 3)], :east) == (3, 0)
  expect choice([(3, 0)], :east) == (3, 0)
}

test "a hole with as many steps against the alarm as toward it doesn't lie toward it" {
  expect choice([(-2, 2), (5, 0)], :north_west) == (-2, 2)
  expect choice([(-3, 2), (6, 0)], :north_west) == (6, 0)
}

test "turning away, she takes the nearest hole, then the northernmost, then the westernmost" {
  var holes: List<(Int, Int)> = [(0, 3), (0, -5), (-4, 0), (3, -1), (2, -2), (-2, -2)]
  holes.swap(0, each(0..6))
  expect choice(holes, :south) == (-2, -2)
}

test "of two nearest holes she takes the land's first, unless it lies toward the alarm" {
  expect choice([(0, 3), (0, -3)], each(Bearing.east, :north)) == (0, 3)
  expect choice([(0, 3), (0, -3)], :south) == (0, -3)
}

test "the choice of hole is foregone just when no alarm could change it" {
  (near, far, is_fixed) = each((2, -3, true), (3, -5, false), (3, -6, true), (3, 5, true))
  ground = Land { mounds: [], holes: [spot((near, 0)), spot((far, 0))] }
  expect is_foregone(ground, land.middle) == is_fixed
}

test "b runs toward an alarm if every other hole is too far" {
  var seat = Seat.new(1, has_clock: false)
  expect not seat.type("\r").contains(each("Bolt:", "[]"))
  var screen = seat.type("hhh")
  expect_all(screen, ["Dusk in 177", "Bolt: 3 steps east"])
  expect marked_holes(screen) == [land.middle]
  screen = seat.type(" ".repeat(54))
  expect_all(screen, ["Dusk in 123", "ALARM! Eagle, south-east!", "Bolt: 3 steps east"])
  expect marked_holes(screen) == [land.middle]
}

test "b turns away from a jackal, with the clock or without" {
  var seat = Seat.new(3, has_clock: each(false, true))
  expect_all(seat.type("\rhhjjjj" + " ".repeat(54)), ["Dusk in 120", "Bolt: 4 steps east"])
  (first, hole) = (marked_holes(seat.type(""))[0], seat.offset(-4, -1))
  var screen = seat.type(" ")
  expect_all(screen, ["ALARM! Jackal, east!", "Bolt: 5 steps west"])
  expect marked_holes(screen) == [hole] and map_of(screen)[first.y][first.x * 2] == '('

  _ = seat.type(if seat.app.has_clock { "b" } else { "bbb" })
  _ = seat.wait(10)
  screen = seat.type("")
  expect_all(screen, ["Dusk in 116", "♥♥♥ You", "Safe in a bolt hole"])
  expect seat.app.game.player().at == hole and not screen.contains(each("Bolt:", "[]"))
}

test "a hole that's straight across the alarm's direction isn't toward it" {
  var seat = Seat.new(2, has_clock: false)
  expect seat.type("\rllll" + " ".repeat(48)).contains("Bolt: 4 steps west")
  screen = seat.type(" ")
  expect_all(screen, ["Dusk in 127", "ALARM! Eagle, south-west!", "Bolt: 6 steps south-east"])
  expect marked_holes(screen) == [seat.offset(3, 3)]
}

test "when b turns away, it takes the northern of two holes that are as near" {
  var seat = Seat.new(1, has_clock: false)
  screen = seat.type("\rllkk" + " ".repeat(55))
  expect_all(screen, ["Dusk in 121", "ALARM! Eagle, south-west!", "Bolt: 5 steps north-west"])
  expect marked_holes(screen) == [seat.offset(-2, -3)]
  expect seat.app.game.land().holes.has(seat.offset(3, -2))
}

test "b runs for a hole that's 2 steps away, even toward the alarm" {
  var seat = Seat.new(3, has_clock: false)
  expect_all(seat.type("\rjj" + " ".repeat(48)), [
    "Dusk in 130",
    "ALARM! Jackal, north-east!",
    "Bolt: 2 steps north",
  ])
  _ = seat.type("b")
  expect seat.app.game.player().at == land.middle
}

test "a soft call turns b away, as a bark does" {
  var seat = Seat.new(191, has_clock: false)
  expect_all(seat.type("\rkddddddg" + " ".repeat(20) + "chh" + " ".repeat(26)), [
    "Dusk in 123", "Bolt: 3 steps east",
  ])
  expect_all(seat.type(" "), ["Hush! Eagle, east, 7 steps", "Bolt: 5 steps west"])
}

// ---- Keeping to it

test "b keeps to its hole when the alarm stops, unless I do something else" {
  var seat = Seat.new(5, has_clock: false)
  expect_all(seat.type("\rllll" + " ".repeat(47)), [
    "Dusk in 129",
    "ALARM! Jackal, north-west!",
    "Bolt: 5 steps south-east",
  ])
  hole = seat.app.game.bolt_hole()
  screen = seat.type("b")
  expect_all(screen, ["Dusk in 128", "Bolt: 3 steps south"])
  expect not screen.contains(each("ALARM!", "steps south-"))
  if each(true, false) {
    expect seat.type("bb").contains("Dusk in 126") and seat.app.game.player().at == hole
  } else {
    screen_then = seat.tap(" ")
    expect screen_then.contains("Bolt: 3 steps north") and not screen_then.contains("steps north-")
  }
}

// A bot plays a season, and a bolt is tried in place of each of its beats.
test "a bolt keeps its hole whatever she hears, until she spends a beat on something else" {
  set_time_limit(120s)
  var changes_of_mind = 0
  for seed in 0..10 {
    var game = Game.new(u32(seed))
    while game.phase is not :over(_) {
      var trial = copy game
      trial.play(:bolt)
      if trial.bolt_hole() is not none {
        if expected_hole(trial) != game.bolt_hole() { changes_of_mind += 1 }
        if not trial.has_scorpion() { trial.play(:eat) }
        expect trial.beat() == game.beat() + 1 and trial.bolt_hole() == game.bolt_hole()
        trial.play(:look)
        if trial.phase is :day { expect trial.bolt_hole() == expected_hole(trial) }
      }

      game.play(bots.next_action(:neighborly, game))
      game.wake()
    }
  }

  expect changes_of_mind > 0
}

test "a bolt is over once a beat ends in any hole, but not if she only runs across one" {
  var game = Game.new(1)
  steps = each(1, 2)
  for _ in 0..steps { game.play(:walk(:north)) }
  goal = game.land().nearest_hole(Spot { x: 13, y: 14 })
  aim_bolt(edit game, goal)
  game.play(:bolt)
  expect game.player().at == Spot { x: 13, y: 10 - steps }
  expect game.bolt_hole() == if steps == 1 { goal } else { none }
  game.play(:bolt)
  expect (game.player().at == land.middle) == (steps == 2)
}

// ---- The mark on the map. For the mark in a dig, see blindness.tests.

test "b's mark and the way there are shown until the day is over" {
  var seat = Seat.new(1, has_clock: false)
  _ = seat.type("\r" + " ".repeat(173))
  expect_all(seat.type("kkkkkk"), ["Dusk in 1 ", "Bolt: 1 step south", "[]"])
  expect seat.type("k").contains("Night 1") and not seat.type("").contains(each("Bolt:", "[]"))
}

test "whoever is in b's hole hides the mark" {
  var seat = Seat.new(7, has_clock: false)
  _ = seat.type("\r" + " ".repeat(178))
  screen = seat.type("h")
  expect_all(screen, ["Bolt: 1 step east", "@ Z "])
  expect not screen.contains("[]")
}
