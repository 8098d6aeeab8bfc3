// The two pages of the help.
import ./seat { Seat, expect_all }

test "the help comes first, and all of it fits" {
  var seat = Seat.new()
  help = seat.type("")
  expect help.contains("Press Enter to play.") and not help.contains("…")
}

test "the help's first page says which hole b runs for, and all of it fits" {
  var seat = Seat.new(has_clock: each(true, false))
  help = seat.type("")
  expect_all(help, ["Whose Turn to Watch", "[] b's hole", "bolt for the hole marked []"])
  expect_all(help, ["2 steps farther", "even if [] isn't shown.", "on favors and soft calls."])
  expect not help.contains("…")
}

test "the help's second page teaches favors, fits, and closes as the first does" {
  var seat = Seat.new(has_clock: each(true, false))
  first = seat.type("")
  second = seat.type("\t")
  expect_all(first, ["c      call in a favor", "Tab shows page 2"])
  expect_all(second, ["Favors", `>/\`, "40 beats", "Hush!", "Press Enter to play."])
  expect not second.contains("…") and seat.type("\t") == first

  _ = seat.type("\t")
  expect seat.type(each("\r", " ", "?", "\x1b")).contains("Dusk in 180")
  expect seat.type("?") == first
}

test "the help says that time runs by itself just when it does" {
  (keys, word) = each(("lld", "digging"), ("hhhhhkkkw", "watching"), ("hhhhhhhhhb", "bolting"))
  var seat = Seat.new(1, has_clock: each(true, false))
  help = seat.type("")
  expect help.contains("Press Enter to play.") and not help.contains("…")

  _ = seat.type("\r{keys}")
  expect seat.app.game.beat() == keys.size
  expect (help.cut_text("Time waits").1 else "").contains(word) == (seat.wait(1) == 1)
}

test "with no clock, the help doesn't say that a dig runs by itself" {
  var seat = Seat.new(1, has_clock: false)
  expect not seat.type("").contains(each("until it's done", "unless you're digging"))
}
