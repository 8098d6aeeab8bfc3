import ./bots

// The numbers in the tables are tuned so that this holds.
test "helping with the watch wins far more seasons than any other way of playing" {
  set_time_limit(120s)
  neighborly = bots.wins(:neighborly, seasons: 120)
  expect neighborly >= 48
  for manner in [bots.Manner.reckless, :timid, :freeloader] {
    expect bots.wins(manner, seasons: 120) * 3 <= neighborly * 2
  }
}
