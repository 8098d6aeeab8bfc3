// Walking, keeping watch, and the moves that are refused.
import ./game { Game }
import ./seat { Seat, expect_all, log_of }

test "arrows and letters both walk" {
  expect Seat.new().type("\r\x1b[C\x1b[A") == Seat.new().type("\rlk")
  expect Seat.new().type("\rlk").lines()[8].char_list().find('@') == 28
}

test "you can keep watch only on a mound, and get its blind sides" {
  var day = scene([])
  expect day.play(:watch) fails :not_on_mound
  mound = day.land.mounds[0]
  day.member(:you).at = mound.at
  day.play(:watch)
  expect day.meerkat(:you).posture == :watching(mound.blind_sides)
  day.play(:look)
  expect day.meerkat(:you).posture is :upright
}

test "a refused action is explained once, and takes no time" {
  var game = Game.new(1)
  game.play(:dig)
  game.play(:dig)
  expect game.beat() == 0
  expect game.lines.count(line => line.text.starts_with("Nothing is buried")) == 1
}

test "a refused key takes no time, and the log says why it was refused" {
  var seat = Seat.new(1, has_clock: false)
  screen = seat.tap("\r" + "k".repeat(9) + "we")
  expect_all(screen, ["Dusk in 172", "Bibi to a mound"])
  expect log_of(screen).last_items(3) == [
    "That's the end of the band's range.",
    `Stand on a mound /\ to keep watch.`,
    "You aren't carrying a scorpion.",
  ]
}
