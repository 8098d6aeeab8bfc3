// A player's seat at the game, for the tests that type keys and read the screen.
import extra/term_ui as ui
import extra/tui { Color, Frame }
import ./app { App }
import ./bots
import ./game { Game }
import ./land { Spot }
import ./map_view
import ./view
import ./world { Action }

// The game's clock plays a beat this often.
const beat_time = 400ms

// A terminal repeats a key that's held, about this often.
const repeat_time = 30ms

// A Session runs the view with no terminal.
pub data Seat { app: App, session: ui.Session }

// Starts that season as the program does, with the help open. Enter, typed as "\r", closes it.
pub fn Seat.new(seed: u32 = 1, has_clock: Bool = true) -> Seat { Seat.of(App.new(seed, has_clock)) }

// Takes up a game that's under way.
pub fn Seat.of(take app: App) -> Seat { Seat { app, session: ui.Session.new((80, 24)) } }

pub fn Seat.frame_after(edit self, keys: Str) -> Frame {
  @session.send_keys(keys)
  @session.render((edit provider) => with ui.View = edit provider { view.show(edit @app) })
}

// Types these keys with no pause between them, and returns the text on the screen.
pub fn Seat.type(edit self, keys: Str) -> Text { @frame_after(keys).text() }

// Lets go before each of these keys, so that no alarm stops it. Returns the text on the screen.
pub fn Seat.tap(edit self, keys: Str) -> Text {
  var screen = ""
  for index in 0..keys.size {
    @let_go()
    screen = @type(keys[index..=index])
  }

  screen
}

// Repeats that key for so long, and returns the text on the screen.
pub fn Seat.hold(edit self, key: Str, time: Duration) -> Text {
  for _ in 0..time.ms() / repeat_time.ms() {
    @session.advance(repeat_time)
    _ = @type(key)
  }

  @type("")
}

// Lets go of every key, unless the clock would play on meanwhile.
pub fn Seat.let_go(edit self) {
  if @app.routine is none { @session.advance(1s) }
}

// Returns the number of beats that the game plays by itself in that many of the clock's.
pub fn Seat.wait(edit self, beats: Int) -> Int {
  start = @app.game.beat()
  for _ in 0..beats {
    @session.advance(beat_time)
    _ = @type("")
  }

  @app.game.beat() - start
}

// The game after a beat, and what the screen showed of it.
pub data Snapshot { game: Game, frame: Frame }

// Presses Enter, to close the help or to wake up, and has a bot play the day. Returns a snapshot of
// each beat. In the last of them, the day is over.
pub fn Seat.play_day(edit self, manner: bots.Manner) -> List<Snapshot> {
  var day = List<Snapshot>()
  _ = @type("\r")
  while @app.game.phase is :day {
    @let_go()
    frame = @frame_after(key_for(bots.next_action(manner, @app.game)))
    day.push(Snapshot { game: @app.game, frame })
  }

  day
}

// The spot that's so far east and south of the player.
pub fn Seat.offset(self, east: Int, south: Int) -> Spot {
  from = @app.game.player().at
  Spot { x: from.x + east, y: from.y + south }
}

pub table key_for(action: Action) -> Str {
  :walk(:north) => "k"
  :walk(:east)  => "l"
  :walk(:south) => "j"
  :walk(:west)  => "h"
  :look         => " "
  :dig          => "d"
  :eat          => "e"
  :give         => "g"
  :watch        => "w"
  :bolt         => "b"
  :call         => "c"
}

pub fn expect_all(screen: Str, phrases: [Str]) {
  for phrase in phrases { expect screen.contains(phrase) }
}

// The part of the screen that the map takes up.
pub fn map_of(screen: Str) -> List<List<Char>> {
  screen.lines()[1..=land.height].map(line => copy line.pad_end(80).char_list()[..map_view.columns])
}

pub data Cell { char: Char, background: Color }

// The left cell of each spot on the map, by row and then by column.
pub fn map_cells(frame: Frame) -> List<List<Cell>> {
  frame.runs()[1..=land.height].map(runs => {
    cells = runs.flat_map(run => run.text.char_list()
      .map(char => Cell { char, background: run.style.background }))
    List.filled_by(land.width, x => cells[x * 2])
  })
}

// The spots that the map marks as a post.
pub fn marked_posts(screen: Str) -> List<Spot> {
  map = map_of(screen)
  land.all_spots().filter(spot => spot.x > 0 and map[spot.y][spot.x * 2 - 1] == '>')
}

// The holes that the map marks as b's.
pub fn marked_holes(screen: Str) -> List<Spot> {
  map = map_of(screen)
  land.all_spots().filter(spot => map[spot.y][spot.x * 2..spot.x * 2 + 2] == ['[', ']'])
}

// The lines of the log, which is the four rows under the strip of sounds.
pub fn log_of(screen: Str) -> List<Text> {
  rows = screen.lines()[land.height + 2..land.height + 6]
  rows.filter(row => not row.is_blank()).map(row => copy row.trim())
}

// The words in the box that's over the board.
pub fn box_of(screen: Str) -> Text {
  screen.lines().filter_map(line => line.split_text("│").get(1)?.trim()).join(" ")
}

// Gives Kito a scorpion, walks to a grub, waits and calls him. This suits seasons 230 and 315.
pub fn minded_seat(seed: u32, has_clock: Bool = false) -> Seat {
  var seat = Seat.new(seed, has_clock)
  _ = seat.type(if has_clock { "\rjd" } else { "\rjdddddd" })
  _ = seat.wait(5)
  expect seat.type("gkk" + " ".repeat(29) + "c").contains("Dusk in 140")
  seat
}
