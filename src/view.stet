// What the screen shows, and what each key does.
import extra/term_ui as ui
import extra/tui { Key, Style }
import ./app { App }
import ./game { Game, Outcome }
import ./land { Side }
import ./map_view
import ./pages
import ./panels
import ./world { Action }

const screen_columns = 80
const screen_rows = 24
const log_rows = 4
const beat_time = 400ms

table walking_keys(side: Side) -> [Key; 2] {
  :north => [:up, :char('k')]
  :east  => [:right, :char('l')]
  :south => [:down, :char('j')]
  :west  => [:left, :char('h')]
}

const action_keys: List<(Char, Action)> = [
  ('d', :dig),
  (' ', :look),
  ('b', :bolt),
  ('w', :watch),
  ('e', :eat),
  ('g', :give),
]

const key_line = "arrows walk  d dig  space look  b bolt  w watch  e eat  g give  ? help  q quit"

const closing_keys: List<Key> = [:enter, :escape, :char(' '), :char('?')]

// This runs again after every key or timer, so the state changes only inside a handler.
pub fn show(edit app: App) {
  ui.with_size((columns, rows) => {
    if columns < screen_columns or rows < screen_rows {
      ui.text("Paused. Make the terminal at least {screen_columns} by {screen_rows}, or press q.")
      if ui.is_pressed(:char('q')) { ui.quit() }
    } else {
      margins = ((columns - screen_columns) / 2, (rows - screen_rows) / 2)
      ui.column(height: :fill, padding: margins, () => screen(edit app))
    }
  })
}

fn screen(edit app: App) {
  if app.cover == :help {
    ui.column(padding: (2, 0), () => pages.help(app.has_clock))
    for key in closing_keys {
      if ui.is_pressed(key) { app.cover = none }
    }

    if ui.is_pressed(:char('q')) { ask_to_quit(edit app) }
    return
  }

  board(app.game)
  ui.label(key_line, style: Style { dim: true })
  if app.cover == :quit_question { return quit_dialog(edit app) }

  match app.game.phase {
    :day => play_keys(edit app)
    :dusk(shortfall) => dusk_dialog(edit app, shortfall)
    :over(outcome) => ending_dialog(edit app, outcome)
  }
}

// Nothing is saved, and q is next to keys that are pressed in a hurry.
fn ask_to_quit(edit app: App) {
  is_unplayed = app.game.today is :first and app.game.beat() == 0
  if is_unplayed { ui.quit() } else { app.cover = :quit_question }
}

fn quit_dialog(edit app: App) {
  ui.dialog("quit", "Leave the band?", () => {
    ui.text("This season won't be saved.")
    if ui.is_pressed(:char('y'), help: "quit") { ui.quit() }
    if ui.is_pressed(:char('n'), help: "play on") or ui.is_pressed(:escape) { app.cover = none }
    ui.key_help()
  })
}

fn dusk_dialog(edit app: App, shortfall: Size) {
  ui.dialog("dusk", "Night {app.game.today.number()}", () => {
    pages.dusk(app.game, shortfall)
    if ui.is_pressed(:enter, help: "wake up") { app.wake() }
    if ui.is_pressed(:char('q'), help: "quit") { ask_to_quit(edit app) }
    ui.key_help()
  })
}

fn ending_dialog(edit app: App, outcome: Outcome) {
  ui.dialog("ending", pages.ending_title(outcome), () => {
    pages.ending(app.game, outcome)
    if ui.is_pressed(:enter, help: "new season") { app.start_next_season() }
    if ui.is_pressed(:char('q'), help: "quit") { ui.quit() }
    ui.key_help()
  })
}

fn board(game: Game) {
  panels.header(game)
  ui.row(height: :fixed(land.height), gap: 1, () => {
    ui.canvas(width: :fixed(map_view.columns), (edit frame) => map_view.draw(edit frame, game))
    ui.column(width: :fill, () => panels.roster(game))
  })

  panels.sound_strip(game)
  ui.column(height: :fixed(log_rows), () => panels.log(game, log_rows))
}

fn play_keys(edit app: App) {
  for side in Side.all {
    for key in walking_keys(side) {
      if ui.is_pressed(key) { app.press(:walk(side), ui.elapsed()) }
    }
  }

  for (letter, action) in action_keys {
    if ui.is_pressed(:char(letter)) { app.press(action, ui.elapsed()) }
  }

  if ui.is_pressed(:char('?')) { app.cover = :help }
  if ui.is_pressed(:char('q')) { ask_to_quit(edit app) }
  if app.routine is not none and ui.every("beat", beat_time) { app.tick() }
}
