import ./seat { Seat, expect_all, log_of }

test "a refused key takes no time, and the log says why it was refused" {
  var seat = Seat.new(1, has_clock: false)
  screen = seat.tap("\r" + "k".repeat(9) + "we")
  expect_all(screen, ["Dusk in 172", "Bibi to a mound"])
  expect log_of(screen).last_items(3) == [
    "That's the end of the band's range.",
    `Stand on a mound /\ to keep watch.`,
    "You aren't carrying a scorpion.",
  ]
}
