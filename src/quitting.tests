// What q does, on any screen and in a terminal of any size.
import ./seat { Seat, expect_all }

// Returns the keys that lead to each kind of screen: before any play, by day, under the help, under
// the question, at dusk, at the next dawn and at the end.
fn keys_to_each_screen() -> List<Text> {
  day = "\r" + " ".repeat(180)
  ["", "\r", "\rlld", "\rlld?", "\rlldq", day, day + "\r", day.repeat(3)]
}

test "q asks first, once there's something to lose" {
  var seat = Seat.new()
  _ = seat.type("\r q")
  expect not seat.session.has_quit()
  _ = seat.type("y")
  expect seat.session.has_quit()
}

test "in a terminal that's too small, q asks first" {
  var seat = Seat.new()
  _ = seat.type("\rll")
  seat.session.resize((40, 10))
  pause = seat.type("")
  question = seat.type("q")
  expect not seat.session.has_quit() and not question.contains("…")
  expect_all(question, ["Leave the band?", "This season won't be saved.", "y quit", "n go back"])

  answer = each("y", "n", "\x1b")
  screen = seat.type(answer)
  expect seat.session.has_quit() == (answer == "y")
  if answer == "y" { return }

  expect screen == pause
  seat.session.resize((80, 24))
  expect seat.type("").contains("Dusk in 178") and not seat.type("").contains("Leave the band?")
}

test "on any screen, q and y do just the same in a terminal of any size" {
  var full = Seat.new()
  keys = keys_to_each_screen()[each(0..8)]
  _ = full.type(keys)
  for size in [(40, 10), (79, 24), (80, 23), (1, 1)] {
    var small = Seat.of(full.app), large = Seat.of(full.app)
    small.session.resize(size)
    for key in ["y", "q", "q", "y"] {
      is_asked = large.type(key).contains("Leave the band?")
      screen = small.type(key)
      expect small.session.has_quit() == large.session.has_quit()
      if large.session.has_quit() { break }
      if size != (1, 1) { expect screen.contains("Leave the band?") == is_asked }
    }
  }
}

test "in a terminal that's too small, declining to quit leaves the pause just as it was" {
  var seat = Seat.new()
  before = seat.type(each("\rlld", "\rlld?", "\r" + " ".repeat(180)))
  seat.session.resize((40, 10))
  _ = seat.type("q")
  expect not seat.session.has_quit() and seat.wait(3) == 0
  expect seat.type(each("n", "\x1b")).contains("Paused") and seat.wait(3) == 0
  seat.session.resize((80, 24))
  expect seat.type("") == before
}
