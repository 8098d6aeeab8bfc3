// What the screen shows, and what each key does.
import extra/term_ui as ui
import extra/tui { Key, Style }
import ./app { App, Overlay }
import ./game { Outcome }
import ./land
import ./map_view
import ./pages
import ./panels
import ./world { Action }

const screen_columns = 80
const screen_rows = 24
const log_rows = 4
const beat_time = 400ms

const action_keys: List<(Key, Action)> = [
  (:up, :walk(:north)),
  (:right, :walk(:east)),
  (:down, :walk(:south)),
  (:left, :walk(:west)),
  (:char('k'), :walk(:north)),
  (:char('l'), :walk(:east)),
  (:char('j'), :walk(:south)),
  (:char('h'), :walk(:west)),
  (:char('d'), :dig),
  (:char(' '), :look),
  (:char('b'), :bolt),
  (:char('w'), :watch),
  (:char('e'), :eat),
  (:char('g'), :give),
  (:char('c'), :call),
]

const key_line = "arrows walk|d dig|space look|b bolt|w watch|e eat|g give|c call|? help|q quit"

const closing_keys: List<Key> = [:enter, :escape, :char(' '), :char('?')]

// This runs again after every key or timer, so the state changes only inside a handler.
pub fn show(edit app: App) {
  note_keys(edit app)
  ui.with_size((columns, rows) => {
    if columns < screen_columns or rows < screen_rows {
      pause(edit app)
    } else {
      margins = ((columns - screen_columns) / 2, (rows - screen_rows) / 2)
      ui.column(height: :fill, padding: margins, () => screen(edit app))
    }
  })
}

// A key that repeats under the help, a question or the pause hasn't been let go.
fn note_keys(edit app: App) {
  now = ui.elapsed()
  ui.intercept_keys(event => {
    for (key, action) in action_keys {
      if event == :key(key, :plain) { app.note_key(action, now) }
    }

    false
  })
}

fn pause(edit app: App) {
  ui.text("Paused. Make the terminal at least {screen_columns} by {screen_rows}, or press q.")
  if app.overlay is :quit_question(is_over_help) {
    quit_dialog(edit app, "go back", back_to: if is_over_help { :help } else { none })
  } else if ui.is_pressed(:char('q')) {
    ask_to_quit(edit app)
  }
}

fn screen(edit app: App) {
  if app.overlay == :help { return help_screen(edit app) }

  board(app)
  ui.label(key_line, style: Style { dim: true })
  if app.overlay is :quit_question(_) { return quit_dialog(edit app, "play on") }

  match app.game.phase {
    :day => play_keys(edit app)
    :dusk(shortfall) => dusk_dialog(edit app, shortfall)
    :over(outcome) => ending_dialog(edit app, outcome)
  }
}

fn help_screen(edit app: App) {
  ui.column(padding: (2, 0), () => match app.help_page {
    :basics => pages.help(app.has_clock)
    :favors => pages.favors_help()
  })

  if ui.is_pressed(:tab) {
    app.help_page = if app.help_page is :basics { :favors } else { :basics }
  }

  for key in closing_keys {
    if ui.is_pressed(key) { app.overlay = none }
  }

  if ui.is_pressed(:char('q')) { ask_to_quit(edit app) }
}

// Nothing is saved, and q is next to keys that are pressed in a hurry.
fn ask_to_quit(edit app: App) {
  is_unplayed = app.game.today is :first and app.game.beat() == 0
  if is_unplayed or app.game.phase is :over(_) { return ui.quit() }
  app.overlay = :quit_question(is_over_help: app.overlay == :help)
}

fn quit_dialog(edit app: App, no_label: Str, back_to: Overlay? = none) {
  ui.dialog("quit", "Leave the band?", () => {
    ui.text("This season won't be saved.")
    if ui.is_pressed(:char('y'), help: "quit") { ui.quit() }
    if ui.is_pressed(:char('n'), help: no_label) or ui.is_pressed(:escape) { app.overlay = back_to }
    ui.key_help()
  })
}

fn dusk_dialog(edit app: App, shortfall: Size) {
  ui.dialog("dusk", "Night {app.game.today.number()}", () => {
    pages.dusk(app.game, shortfall)
    if ui.is_pressed(:enter, help: "wake up") { app.wake() }
    if ui.is_pressed(:char('q'), help: "quit") { ask_to_quit(edit app) }
    ui.key_help()
  })
}

fn ending_dialog(edit app: App, outcome: Outcome) {
  ui.dialog("ending", pages.ending_title(outcome), () => {
    pages.ending(app.game, outcome)
    if ui.is_pressed(:enter, help: "new season") { app.start_next_season() }
    if ui.is_pressed(:char('q'), help: "quit") { ask_to_quit(edit app) }
    ui.key_help()
  })
}

fn board(app: App) {
  game = app.game
  panels.header(game)
  ui.row(height: :fixed(land.height), gap: 1, () => {
    ui.canvas(width: :fixed(map_view.columns), (edit frame) => map_view.draw(edit frame, game))
    ui.column(width: :fill, () => panels.roster(game))
  })

  panels.sound_strip(game)
  ui.column(height: :fixed(log_rows), () => messages(app))
}

// While a key is ignored, the log gives up a row to say so.
fn messages(app: App) {
  if not app.is_ignoring_key(ui.elapsed()) { return panels.log(app.game, log_rows) }

  panels.log(app.game, log_rows - 1)
  ui.label("The alarm has stopped that key: let go of it for a moment.", style: Style {
    bold: true,
  })

  // No key comes to say that it has been let go, so this redraws until the line has gone.
  _ = ui.every("let go", 100ms)
}

fn play_keys(edit app: App) {
  for (key, action) in action_keys {
    if ui.is_pressed(key) { app.press(action, ui.elapsed()) }
  }

  if ui.is_pressed(:char('?')) { (app.overlay, app.help_page) = (:help, :basics) }
  if ui.is_pressed(:char('q')) { ask_to_quit(edit app) }
  if app.routine is not none and ui.every("beat", beat_time) { app.tick() }
}
