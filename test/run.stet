// Types into the built program, PROGRAM, on a terminal of its own, and checks what it draws.
import exec
import net
import settings
import tasks
import extra/tui

// Plays the program's next output on `screen`, which is a terminal emulator.
fn read_more(terminal: net.Conn, edit screen: tui.Pane, awaited: Str) {
  output = tasks.limit_waits(10s, () => terminal.next()) catch _ { none }
  _ = screen.push(output else panic("it didn't show {awaited}, but {screen.frame(0).text()}"))
}

fn wait_for(terminal: net.Conn, edit screen: tui.Pane, text: Str) {
  while not screen.frame(0).text().contains(text) { read_more(terminal, edit screen, text) }
}

fn beats_left(screen: tui.Pane) -> Int {
  text = screen.frame(0).text()
  (_, rest) = text.cut_text("Dusk in ")
  digits = (rest else "").first_bytes(3)
  digits.to_int() else panic("there's no clock in {text}")
}

// Returns the column and the row where that character first appears.
fn place_of(char: Char, screen: tui.Pane) -> (Int, Int) {
  for row, line in screen.frame(0).text().lines() {
    if line.char_list().find(char) is some(column) { return (column, row) }
  }

  panic("there's no {char} on the screen")
}

fn main() {
  program = settings.program("PROGRAM") else panic("PROGRAM isn't set")
  options = exec.Start {
    input: :terminal,
    output: :terminal,
    rows: 24,
    columns: 80,
    input_permit: exec.any_input(),
  }

  :started(child) = exec.start(program, options) else panic("it didn't start")
  terminal = Exec.stream(child, :input) else panic("it has no terminal")
  var screen = tui.Pane.new(80, 24, 0)
  wait_for(terminal, edit screen, "Press Enter to play.")
  terminal.add("\r".bytes)
  wait_for(terminal, edit screen, "Dusk in 180")

  // Walk north and then along to the first mound. A shift there should run on the real clock.
  wait_for(terminal, edit screen, "q quit")
  (player_x, player_y) = place_of('@', screen)
  (mound_x, mound_y) = place_of('/', screen)
  across = if mound_x < player_x { "h" } else { "l" }
  terminal.add("k".repeat(player_y - mound_y).bytes)
  terminal.add("{across.repeat((mound_x - player_x).abs() / 2)}w".bytes)
  wait_for(terminal, edit screen, "You're on watch")
  while beats_left(screen) > 165 { read_more(terminal, edit screen, "the clock running") }
  terminal.add("qy".bytes)

  // Read to the end, since it can't end while the terminal's buffer is full.
  while tasks.limit_waits(10s, () => terminal.next()) is not none {}
  if not exec.wait_for_end(child) is :exited(0) { panic("it didn't end cleanly") }
}
