// What the screen shows, and what each key does.
import extra/term_ui as ui
import extra/tui { Key }
import ./game { Game }
import ./land { Side }
import ./map_view
import ./panels

const log_rows = 3

table walking_keys(side: Side) -> [Key; 2] {
  :north => [:up, :char('k')]
  :east  => [:right, :char('l')]
  :south => [:down, :char('j')]
  :west  => [:left, :char('h')]
}

// This runs again after every key or timer, so the state changes only inside a handler.
pub fn show(edit game: Game) {
  panels.header(game)
  ui.row(height: :fixed(land.height), gap: 1, () => {
    ui.canvas(width: :fixed(map_view.columns), (edit frame) => map_view.draw(edit frame, game))
    ui.column(width: :fill, () => panels.roster(game))
  })

  panels.sound_strip(game)
  ui.column(height: :fixed(log_rows), () => panels.log(game, log_rows))
  for side in Side.all {
    for key in walking_keys(side) {
      if ui.is_pressed(key) { game.play(:walk(side)) }
    }
  }

  if ui.is_pressed(:char('d'), help: "dig") { game.play(:dig) }
  if ui.is_pressed(:char(' '), help: "look") { game.play(:look) }
  if ui.is_pressed(:char('w'), help: "watch") { game.play(:watch) }
  if ui.is_pressed(:char('b'), help: "bolt") { game.play(:bolt) }
  if ui.is_pressed(:char('e'), help: "eat") { game.play(:eat) }
  if ui.is_pressed(:char('g'), help: "give") { game.play(:give) }
  if ui.is_pressed(:char('q'), help: "quit") { ui.quit() }
  if game.phase is :dusk(_) and ui.is_pressed(:enter, help: "wake up") { game.wake() }
  ui.key_help()
}
