// What the screen shows, and what each key does.
import extra/term_ui as ui
import extra/tui { Key }
import ./app { App }
import ./game { Game }
import ./land { Side }
import ./map_view
import ./panels
import ./world { Action }

const log_rows = 4
const beat_time = 400ms

table walking_keys(side: Side) -> [Key; 2] {
  :north => [:up, :char('k')]
  :east  => [:right, :char('l')]
  :south => [:down, :char('j')]
  :west  => [:left, :char('h')]
}

const action_keys: List<(Char, Action, Str)> = [
  ('d', :dig, "dig"),
  (' ', :look, "look"),
  ('b', :bolt, "bolt"),
  ('w', :watch, "watch"),
  ('e', :eat, "eat"),
  ('g', :give, "give"),
]

// This runs again after every key or timer, so the state changes only inside a handler.
pub fn show(edit app: App) {
  board(app.game)
  play_keys(edit app)
  if app.game.phase is :dusk(_) and ui.is_pressed(:enter, help: "wake up") { app.wake() }
  if ui.is_pressed(:char('q'), help: "quit") { ui.quit() }
  ui.key_help()
}

fn board(game: Game) {
  panels.header(game)
  ui.row(height: :fixed(land.height), gap: 1, () => {
    ui.canvas(width: :fixed(map_view.columns), (edit frame) => map_view.draw(edit frame, game))
    ui.column(width: :fill, () => panels.roster(game))
  })

  panels.sound_strip(game)
  ui.column(height: :fixed(log_rows), () => panels.log(game, log_rows))
}

fn play_keys(edit app: App) {
  for side in Side.all {
    for key in walking_keys(side) {
      if ui.is_pressed(key) { app.press(:walk(side)) }
    }
  }

  for (letter, action, help) in action_keys {
    if ui.is_pressed(:char(letter), help: help) { app.press(action) }
  }

  if app.routine is not none and ui.every("beat", beat_time) { app.tick() }
}
