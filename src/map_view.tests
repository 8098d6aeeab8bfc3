// How the map is drawn, and that its colors stay apart on a terminal that has only 16.
import ./bots
import ./seat { Seat, Snapshot }

// Works out the cover from the mound and the compass, and not from what the sentry says it sees.
pub fn expected_cover(game: Game, spot: Spot) -> Bool {
  sentry = game.chart.sentry else return false
  mound = game.land().mound_at(sentry.at) else panic("a sentry stands on a mound")
  (east, north) = (spot.x - mound.at.x, mound.at.y - spot.y)
  is_hidden = spot != mound.at and mound.blind_sides.any(side => match side {
    :north => north >= east.abs()
    :south => -north >= east.abs()
    :east => east >= north.abs()
    :west => -east >= north.abs()
  })

  east * east + north * north <= 121 and not is_hidden
}

// The eight colors of a 16-color terminal, each of which has a bright twin.
const hues: [Color; 8] = [:black, :red, :green, :yellow, :blue, :magenta, :cyan, :white]

fn hue_of(color: Color) -> Color {
  match color {
    :numbered(number) if number < 16 => hues[number % 8]
    :usual | :numbered(_) | :rgb(_, _, _) => panic("that isn't one of the 16 colors")
    else => color
  }
}

// Draws the frame on a 16-color terminal, and reads each cell of the map back from that.
// Returns each character that it found, with its background.
fn expect_legible_map(game: Game, frame: Frame) -> Set<(Char, Color)> {
  var found = Set<(Char, Color)>()
  var display = tui.Display.new(tui.Modes { palette: :ansi16 }), pane = tui.Pane.new(80, 24, 0)
  _ = pane.push(display.draw(frame))
  for y, runs in pane.frame(0).runs()[1..=land.height] {
    cells = runs.flat_map(run => run.text.char_list().map(char => (char, run.style)))
    for column, (char, style) in cells[..columns] {
      ground = hue_of(style.background)
      expect hue_of(style.color) != ground
      found.add((char, ground))

      // Animals and the post's mark bring their own background.
      spot = Spot { x: column / 2, y }
      if char is '>' or cells[spot.x * 2].0 is '@' | 'B' | 'K' | 'M' | 'Z' | 'J' | 'E' { continue }
      if game.player().posture is :digging {
        expect style.background is :white | :numbered(7 | 8)
      } else {
        expect ground == if expected_cover(game, spot) { :green } else { :yellow }
      }
    }
  }

  found
}

test "the map shows mounds, thorns and holes" {
  expect Seat.new().type("\r").contains(each(`/\`, "%%", "()"))
}

test "the screen says who is peeping, and dots the ground that's covered" {
  expect Seat.new().type("\r").contains("No peeping")
    and not Seat.new().type("\r").contains(". . .")
  expect Seat.new()
    .type("\r" + " ".repeat(14))
    .contains(each("♪ peep, peep, peep: Bibi", "B^", ". . ."))
}

test "on a 16-color terminal, nothing vanishes from the sand, the cover or a dig" {
  (seed, keys) = each<(u32, Text)>((90, " ".repeat(30)), (1, "lldddddd"))
  var seat = Seat.new(seed, has_clock: false)
  _ = seat.tap("\r{keys}")
  frame = seat.frame_after("")
  _ = expect_legible_map(seat.app.game, frame)
}

test "on a 16-color terminal, everything that's drawn on the map shows on any ground" {
  set_time_limit(120s)
  var found = Set<(Char, Color)>()
  for seed in bots.early_call_seeds {
    for Snapshot { game, frame } in Seat.new(seed, has_clock: false).play_day(:calling) {
      if game.phase is :day { found.add_all(expect_legible_map(game, frame)) }
    }
  }

  // Those days have to show everything. A dig's two grays are the twins of black and white.
  for ground in [Color.yellow, :green, :black, :white] {
    for char in `%/([•§∞`.chars { expect found.has((char, ground)) }
  }

  for char in ".@BKMZJE>".chars { expect found.any(cell => cell.0 == char) }
}
