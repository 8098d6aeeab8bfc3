test "food is buried only in open sand, one morsel to a spot" (seed: u32) {
  day = World.new(random.new(seed), [30; band.size], lull: 1000)
  spots = day.larder.morsels.map(morsel => morsel.at)
  expect spots.all(spot => day.land.is_open_sand(spot) and spots.count(other => other == spot) == 1)
}
