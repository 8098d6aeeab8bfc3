import ./seat { Seat }

const readme: [u8] = embed "../README.md"

test "the first dig in README.md runs as it's shown there" {
  var seat = Seat.new(191, has_clock: false)
  expect seat.tap("\rkdddddd").contains("You have a scorpion!")
  expect seat.tap("g").contains("Kito owes you a favor.")
  expect seat.tap("hc").contains("Kito will mind you.")
  rows = seat.tap("d".repeat(15)).lines().map(row => copy row.trim_end())
  expect readme.contains(rows.join("\n"))
}
