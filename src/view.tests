import extra/tui { Color, Frame }
import ./bots
import ./game { Game }
import ./land { Side, Spot }
import ./seat {
  Cell, Seat, Snapshot, expect_all, key_for, map_cells, map_of, marked_holes, marked_posts,
  minded_seat,
}

test "the map shows mounds, thorns and holes" {
  expect Seat.new().type("\r").contains(each(`/\`, "%%", "()"))
}

test "the screen says who is peeping, and dots the ground that's covered" {
  expect Seat.new().type("\r").contains("No peeping")
    and not Seat.new().type("\r").contains(". . .")
  expect Seat.new()
    .type("\r" + " ".repeat(14))
    .contains(each("♪ peep, peep, peep: Bibi", "B^", ". . ."))
}

test "a screen of any size can be drawn" (columns: u8, rows: u8) {
  var seat = Seat.new()
  seat.session.resize((Int(columns), Int(rows)))
  _ = seat.type("")
  _ = seat.type("\r ")
}

test "a larger terminal shows the same screen, in its middle" {
  var small = Seat.new(1, has_clock: false), large = Seat.new(1, has_clock: false)
  large.session.resize((100, 30))
  for keys in ["", "\r", "lld"] {
    var expected = Frame.new((100, 30))
    expected.put_frame(10, 3, small.frame_after(keys))
    expect large.frame_after(keys).runs() == expected.runs()
  }
}

// Works out the cover from the mound and the compass, and not from what the sentry says it sees.
fn expected_cover(game: Game, spot: Spot) -> Bool {
  sentry = game.chart.sentry else return false
  mound = game.land().mound_at(sentry.at) else panic("a sentry stands on a mound")
  (east, north) = (spot.x - mound.at.x, mound.at.y - spot.y)
  is_hidden = spot != mound.at and mound.blind_sides.any(side => match side {
    :north => north >= east.abs()
    :south => -north >= east.abs()
    :east => east >= north.abs()
    :west => -east >= north.abs()
  })

  east * east + north * north <= 121 and not is_hidden
}

// The backgrounds of covered ground: two greens, and the lighter gray of a dig.
const cover_colors: List<Color> = [:numbered(150), :numbered(193), :numbered(248)]

fn expect_true_map(game: Game, cells: [List<Cell>]) {
  marked = game.marked_hole()
  expect marked == game.bolt_hole() or (marked is none and game.player().posture is :digging)
  for spot in land.all_spots() {
    cell = cells[spot.y][spot.x]
    expect (cell.char is 'J' | 'E')
      == (spot != game.player().at and game.chart.prowlers.any(predator => predator.at == spot))
    if cell.char is '@' | 'B' | 'K' | 'M' | 'Z' | 'J' | 'E' { continue }

    expect cover_colors.has(cell.background) == expected_cover(game, spot)
    if cell.char is '.' | ' ' { expect (cell.char == '.') == expected_cover(game, spot) }
    expect (cell.char == '%') == game.land().has_thorns_at(spot)
    expect (cell.char == '(') == (game.land().holes.has(spot) and spot != marked)
    expect (cell.char == '[') == (spot == marked)
    expect (cell.char is '•' | '§' | '∞') == game.chart.morsels.any(morsel => morsel.at == spot)
  }
}

fn expect_true_strip(game: Game, frame: Frame) {
  said: Text = match game.last_sound() {
    :silence => if game.player().posture is :watching(_) { "_ You peep" } else { "_ No peeping" }
    :peep(who) => "♪ peep, peep, peep: {who.title} "
    :ragged_peep(who) => "~ peep... peep? {who.title} "
    :soft_call(call) => "? Hush! {call.species.title}, {call.bearing.title}, {call.steps} steps"
    :bark(bark) => "! ALARM! {bark.species.title}, {bark.bearing.title}!"
  }

  expect frame.text().lines()[land.height + 1].contains(said)
}

fn expected_heart_marks(hearts: Size) -> Text { "♥".repeat(hearts) + "-".repeat(3 - hearts) }

fn expect_true_roster(game: Game, screen: Str) {
  player = game.player()
  expect screen.contains("{expected_heart_marks(player.hearts)} You")
  expect screen.contains(" {game.belly()} of {game.need()}")
  for glimpse in game.chart.companions {
    (name, hearts) = (glimpse.meerkat.who.title, glimpse.meerkat.hearts)
    expect screen.contains(
      if hearts == 0 { "{name} is gone." } else { "{expected_heart_marks(hearts)} {name}" }
    )
    expect screen.contains("{name}*") == game.chart.debtors.has(glimpse.meerkat.who)
  }

  if game.land().mound_at(player.at) is some(mound) and not game.has_scorpion() {
    named = screen.cut_text("Blind: ").1?.cut('\n').0 else panic("the blind sides aren't named")
    for side in Side.all {
      expect named.contains(side.name) == mound.blind_sides.has(side)
    }
  }
}

pub fn expect_true_way(game: Game, screen: Str) {
  said = screen.cut_text("Bolt: ").1?.cut('\n').0
  expect (said is none) == game.land().holes.has(game.player().at)
  if game.bolt_hole() is some(hole) {
    from = game.player().at
    steps = from.steps_to(hole)
    expect said?.trim()
      == "{steps} step{if steps == 1 { "" } else { "s" }} {from.bearing_of(hole).title}"
  }
}

fn expect_true_minding(game: Game, screen: Str) {
  if game.minding() is some(minding) {
    expect screen.contains("{minding.who.title} minds you: {minding.beats_left} beat")
    expect marked_posts(screen) == [minding.post.at]
  } else {
    expect not screen.contains("minds you") and marked_posts(screen).is_empty()
  }
}

test "through a day's play, the screen shows just what the player knows" {
  set_time_limit(120s)
  manner = each(bots.Manner.reckless, :freeloader, :neighborly, :calling)
  var covered_beats = 0, minded_beats = 0
  for seed in bots.sample_seeds(manner) {
    for Snapshot { game, frame } in Seat.new(seed, has_clock: false).play_day(manner) {
      if game.phase is not :day { break }

      expect_true_map(game, map_cells(frame))
      expect_true_strip(game, frame)
      expect_true_roster(game, frame.text())
      expect_true_minding(game, frame.text())
      expect_true_way(game, frame.text())
      if game.minding() is not none { minded_beats += 1 }
      if game.chart.sentry is not none { covered_beats += 1 }
    }
  }

  expect covered_beats > 60 and (minded_beats > 0) == (manner is :calling)
}

test "through a season's play, no text is cut off" {
  var seat = Seat.new(u32(each(1..4)), has_clock: false)
  while seat.app.game.phase is not :over(_) {
    expect not Seat.of(seat.app).type("\r").contains("…")
    expect seat.play_day(:reckless).all(beat => not beat.frame.text().contains("…"))
  }
}

test "on each mound, the screen names all of its blind sides" {
  var seat = Seat.new(), screen = seat.type("\r")
  mounds = seat.app.game.land().mounds
  expect mounds.any(mound => mound.blind_sides.size == 2)
  goal = mounds[each(0..4)].at
  while seat.app.game.player().at != goal {
    screen = seat.type(key_for(bots.step_toward(seat.app.game, goal)))
  }

  expect screen.contains("Blind: ")
  expect_true_roster(seat.app.game, screen)
}

test "no keys can break the screen" (choices: List<u8>) {
  set_time_limit(120s)
  var seat = Seat.new()
  _ = seat.type("")
  for choice in choices {
    events = seat.session.active_events()
    seat.session.send_event(events[choice % events.size])
    _ = seat.wait(1)
    if seat.session.has_quit() { return }
  }
}

test "at a bark, the screen says to bolt, or to stay in a hole" {
  (first_step, advice) = each((" ", "Stay in."), ("l", "Press b."))
  var seat = Seat.new(), screen = seat.type("\r{first_step}")
  while not screen.contains("ALARM!") { screen = seat.type(" ") }
  expect screen.contains(advice)
  expect seat.type("b").contains("hiding")
}

// The eight colors of a 16-color terminal, each of which has a bright twin.
const hues: [Color; 8] = [:black, :red, :green, :yellow, :blue, :magenta, :cyan, :white]

fn hue_of(color: Color) -> Color {
  match color {
    :numbered(number) if number < 16 => hues[number % 8]
    :usual | :numbered(_) | :rgb(_, _, _) => panic("that isn't one of the 16 colors")
    else => color
  }
}

// Draws the frame on a 16-color terminal, and reads each cell of the map back from that.
// Returns each character that it found, with its background.
fn expect_legible_map(game: Game, frame: Frame) -> Set<(Char, Color)> {
  var found = Set<(Char, Color)>()
  var display = tui.Display.new(tui.Modes { palette: :ansi16 }), pane = tui.Pane.new(80, 24, 0)
  _ = pane.push(display.draw(frame))
  for y, runs in pane.frame(0).runs()[1..=land.height] {
    cells = runs.flat_map(run => run.text.char_list().map(char => (char, run.style)))
    for column, (char, style) in cells[..map_view.columns] {
      ground = hue_of(style.background)
      expect hue_of(style.color) != ground
      found.add((char, ground))

      // Animals and the post's mark bring their own background.
      spot = Spot { x: column / 2, y }
      if char is '>' or cells[spot.x * 2].0 is '@' | 'B' | 'K' | 'M' | 'Z' | 'J' | 'E' { continue }
      if game.player().posture is :digging {
        expect style.background is :white | :numbered(7 | 8)
      } else {
        expect ground == if expected_cover(game, spot) { :green } else { :yellow }
      }
    }
  }

  found
}

test "on a 16-color terminal, nothing vanishes from the sand, the cover or a dig" {
  (seed, keys) = each<(u32, Text)>((90, " ".repeat(30)), (1, "lldddddd"))
  var seat = Seat.new(seed, has_clock: false)
  _ = seat.tap("\r{keys}")
  frame = seat.frame_after("")
  _ = expect_legible_map(seat.app.game, frame)
}

test "nor does anything else that's drawn on the map, on any ground" {
  set_time_limit(120s)
  var found = Set<(Char, Color)>()
  for seed in bots.early_call_seeds {
    for Snapshot { game, frame } in Seat.new(seed, has_clock: false).play_day(:calling) {
      if game.phase is :day { found.add_all(expect_legible_map(game, frame)) }
    }
  }

  // Those days have to show everything. A dig's two grays are the twins of black and white.
  for ground in [Color.yellow, :green, :black, :white] {
    for char in `%/([•§∞`.chars { expect found.has((char, ground)) }
  }

  for char in ".@BKMZJE>".chars { expect found.any(cell => cell.0 == char) }
}
