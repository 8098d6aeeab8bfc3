// What the screen shows, and what each key does.
import extra/term_ui as ui
import extra/tui { Key }
import ./land { Side }
import ./map_view
import ./world { World }

table walking_keys(side: Side) -> [Key; 2] {
  :north => [:up, :char('k')]
  :east  => [:right, :char('l')]
  :south => [:down, :char('j')]
  :west  => [:left, :char('h')]
}

// This runs again after every key or timer, so the state changes only inside a handler.
pub fn show(edit day: World) {
  ui.canvas((edit frame) => map_view.draw(edit frame, day))
  for side in Side.all {
    for key in walking_keys(side) {
      if ui.is_pressed(key) { day.play(:walk(side)) }
    }
  }

  if ui.is_pressed(:char('q'), help: "quit") { ui.quit() }
  ui.key_help()
}
