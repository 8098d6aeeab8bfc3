// A Session runs the view with no terminal.

// Returns the text on the screen after these keys are typed.
fn screen_after(keys: Str) -> Text {
  var app = App.new(1, has_clock: true), session = ui.Session.new((80, 24))
  session.send_keys(keys)
  frame = session.render((edit provider) => with ui.View = edit provider { show(edit app) })
  frame.text()
}

test "the map shows mounds, thorns and holes" {
  expect screen_after("").contains(each(`/\`, "%%", "()"))
}

test "arrows and letters both walk" {
  expect screen_after("\x1b[C\x1b[A") == screen_after("lk")
  expect screen_after("lk").lines()[8].char_list().find('@') == 28
}

test "the screen says who is peeping, and dots the ground that's covered" {
  expect screen_after("").contains("No peeping") and not screen_after("").contains(". . .")
  expect screen_after(" ".repeat(14)).contains(each("♪ peep, peep, peep: Bibi", "B^", ". . ."))
}
