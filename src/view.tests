// The screen as a whole: it shows just what the player knows, and nothing breaks it.
import extra/tui { Color, Frame }
import ./bots
import ./game { Game }
import ./land { Side, Spot }
import ./map_view { expected_cover }
import ./seat { Cell, Seat, Snapshot, key_for, map_cells, marked_posts }

// The backgrounds of covered ground: two greens, and the lighter gray of a dig.
const cover_colors: List<Color> = [:numbered(150), :numbered(193), :numbered(248)]

fn expect_true_map(game: Game, cells: [List<Cell>]) {
  marked = game.marked_hole()
  expect marked == game.bolt_hole() or (marked is none and game.player().posture is :digging)
  for spot in land.all_spots() {
    cell = cells[spot.y][spot.x]
    expect (cell.char is 'J' | 'E')
      == (spot != game.player().at and game.chart.prowlers.any(predator => predator.at == spot))
    if cell.char is '@' | 'B' | 'K' | 'M' | 'Z' | 'J' | 'E' { continue }

    expect cover_colors.has(cell.background) == expected_cover(game, spot)
    if cell.char is '.' | ' ' { expect (cell.char == '.') == expected_cover(game, spot) }
    expect (cell.char == '%') == game.land().has_thorns_at(spot)
    expect (cell.char == '(') == (game.land().holes.has(spot) and spot != marked)
    expect (cell.char == '[') == (spot == marked)
    expect (cell.char is '•' | '§' | '∞') == game.chart.morsels.any(morsel => morsel.at == spot)
  }
}

fn expect_true_strip(game: Game, frame: Frame) {
  said: Text = match game.last_sound() {
    :silence => if game.player().posture is :watching(_) { "_ You peep" } else { "_ No peeping" }
    :peep(who) => "♪ peep, peep, peep: {who.title} "
    :ragged_peep(who) => "~ peep... peep? {who.title} "
    :soft_call(call) => "? Hush! {call.species.title}, {call.bearing.title}, {call.steps} steps"
    :bark(bark) => "! ALARM! {bark.species.title}, {bark.bearing.title}!"
  }

  expect frame.text().lines()[land.height + 1].contains(said)
}

fn expected_heart_marks(hearts: Size) -> Text { "♥".repeat(hearts) + "-".repeat(3 - hearts) }

fn expect_true_roster(game: Game, screen: Str) {
  player = game.player()
  expect screen.contains("{expected_heart_marks(player.hearts)} You")
  expect screen.contains(" {game.belly()} of {game.need()}")
  for glimpse in game.chart.companions {
    (name, hearts) = (glimpse.meerkat.who.title, glimpse.meerkat.hearts)
    expect screen.contains(
      if hearts == 0 { "{name} is gone." } else { "{expected_heart_marks(hearts)} {name}" }
    )
    expect screen.contains("{name}*") == game.chart.debtors.has(glimpse.meerkat.who)
  }

  if game.land().mound_at(player.at) is some(mound) and not game.has_scorpion() {
    named = screen.cut_text("Blind: ").1?.cut('\n').0 else panic("the blind sides aren't named")
    for side in Side.all {
      expect named.contains(side.name) == mound.blind_sides.has(side)
    }
  }
}

pub fn expect_true_way(game: Game, screen: Str) {
  said = screen.cut_text("Bolt: ").1?.cut('\n').0
  expect (said is none) == game.land().holes.has(game.player().at)
  if game.bolt_hole() is some(hole) {
    from = game.player().at
    steps = from.steps_to(hole)
    expect said?.trim()
      == "{steps} step{if steps == 1 { "" } else { "s" }} {from.bearing_of(hole).title}"
  }
}

fn expect_true_minding(game: Game, screen: Str) {
  if game.minding() is some(minding) {
    expect screen.contains("{minding.who.title} minds you: {minding.beats_left} beat")
    expect marked_posts(screen) == [minding.post.at]
  } else {
    expect not screen.contains("minds you") and marked_posts(screen).is_empty()
  }
}

test "through a day's play, the screen shows just what the player knows" {
  set_time_limit(120s)
  manner = each(bots.Manner.reckless, :freeloader, :neighborly, :calling)
  var covered_beats = 0, minded_beats = 0
  for seed in bots.sample_seeds(manner) {
    for Snapshot { game, frame } in Seat.new(seed, has_clock: false).play_day(manner) {
      if game.phase is not :day { break }

      expect_true_map(game, map_cells(frame))
      expect_true_strip(game, frame)
      expect_true_roster(game, frame.text())
      expect_true_minding(game, frame.text())
      expect_true_way(game, frame.text())
      if game.minding() is not none { minded_beats += 1 }
      if game.chart.sentry is not none { covered_beats += 1 }
    }
  }

  expect covered_beats > 60 and (minded_beats > 0) == (manner is :calling)
}

test "on each mound, the screen names all of its blind sides" {
  var seat = Seat.new(), screen = seat.type("\r")
  mounds = seat.app.game.land().mounds
  expect mounds.any(mound => mound.blind_sides.size == 2)
  goal = mounds[each(0..4)].at
  while seat.app.game.player().at != goal {
    screen = seat.type(key_for(bots.step_toward(seat.app.game, goal)))
  }

  expect screen.contains("Blind: ")
  expect_true_roster(seat.app.game, screen)
}

test "at a bark, the screen says to bolt, or to stay in a hole" {
  (first_step, advice) = each((" ", "Stay in."), ("l", "Press b."))
  var seat = Seat.new(), screen = seat.type("\r{first_step}")
  while not screen.contains("ALARM!") { screen = seat.type(" ") }
  expect screen.contains(advice)
  expect seat.type("b").contains("hiding")
}

test "through a season's play, no text is cut off" {
  var seat = Seat.new(u32(each(1..4)), has_clock: false)
  while seat.app.game.phase is not :over(_) {
    dawn = Seat.of(seat.app).type("\r")
    expect not dawn.contains("…")
    expect seat.play_day(:reckless).all(beat => not beat.frame.text().contains("…"))
  }
}

test "a larger terminal shows the same screen, in its middle" {
  var small = Seat.new(1, has_clock: false), large = Seat.new(1, has_clock: false)
  large.session.resize((100, 30))
  for keys in ["", "\r", "lld"] {
    var expected = Frame.new((100, 30))
    expected.put_frame(10, 3, small.frame_after(keys))
    expect large.frame_after(keys).runs() == expected.runs()
  }
}

test "a screen of any size can be drawn" (columns: u8, rows: u8) {
  var seat = Seat.new()
  seat.session.resize((Int(columns), Int(rows)))
  _ = seat.type("")
  _ = seat.type("\r ")
}

test "no keys can break the screen" (choices: List<u8>) {
  set_time_limit(120s)
  var seat = Seat.new()
  _ = seat.type("")
  for choice in choices {
    events = seat.session.active_events()
    seat.session.send_event(events[choice % events.size])
    _ = seat.wait(1)
    if seat.session.has_quit() { return }
  }
}
