import ./seat { Seat, expect_all }

test "the roster says who would get my scorpion, or that nobody is in reach" {
  var seat = Seat.new(191, has_clock: false)
  expect_all(seat.tap("\rkdddddd"), ["Dusk in 173", "g gives it to Kito"])
  expect_all(seat.tap("llllll"), ["Dusk in 167", "Nobody's in reach for g"])
}
