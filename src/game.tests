test "the chart starts with just the food that's in sight" (seed: u32) {
  game = Game.new(seed)
  expect game.chart.morsels
    == game.world.larder.morsels.filter(morsel => { land.middle.is_within(4, morsel.at) })
}

test "food that has gone out of sight is remembered" {
  var game = Game.new(1)
  first_seen = copy game.chart.morsels
  for _ in 0..10 { game.play(:walk(:west)) }
  expect not first_seen.is_empty() and first_seen.all(morsel => game.chart.morsels.has(morsel))
}
