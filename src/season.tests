import ./seat { Seat, box_of, expect_all, log_of }

test "the box for being caught gives the day and the season" {
  var seat = Seat.new(5, has_clock: false)
  screen = seat.tap("\rl" + " ".repeat(138))
  expect_all(screen, ["Dusk in 41 ", "Taken"])
  expect_all(box_of(screen), [
    "On day 1, you were a moment too far from a hole.",
    "This was season 5.",
  ])
}

test "season 0 follows the season with the highest number" {
  var seat = Seat.new(4294967295, has_clock: false)
  day = "\r" + " ".repeat(180)
  screen = seat.tap(day + "\r")
  expect screen.contains("Day 2 of 5") and log_of(screen) == ["The nights are getting colder."]
  expect_all(seat.tap(" ".repeat(180) + day), ["Starved", "This was season 4294967295."])
  expect seat.frame_after("\r").runs() == Seat.new(0, has_clock: false).frame_after("\r").runs()
}
