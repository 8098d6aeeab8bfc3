// The five days of a season, its three endings, and the season after it.
import ./bots
import ./game { Game, quiet_day, staged_day, wait_for_dusk, world_of }
import ./land { Land }
import ./seat { Seat, box_of, expect_all, log_of }
import ./world { hearts }

test "a seed always gives the same season, and another seed a different one" {
  expect bots.play_season(:neighborly, 7).lines == bots.play_season(:neighborly, 7).lines
  expect Game.new(7).land() != Game.new(8).land()
}

test "each day has fresh ground, a dearer night and a shorter wait for its first predator" {
  // Nobody this full digs, so no predator is drawn early.
  var game = staged_day([2000; band.size], lull: Day.first.lull)
  var grounds = List<Land>(), suppers = List<Int>(), arrivals = List<Int>()
  for _ in Day.all {
    expect not grounds.has(game.land())
    grounds.push(game.land())
    at_dawn = game.belly()
    while world_of(game).prowlers.is_empty() { game.play(:look) }
    arrivals.push(game.beat())
    wait_for_dusk(edit game)
    suppers.push(at_dawn - 60 - game.belly())
    game.wake()
  }

  expect suppers == [50, 60, 70, 80, 90] and arrivals == [50, 44, 38, 32, 26]
}

test "the rain comes after the fifth night, and then nothing moves" {
  var game = quiet_day(:fifth, 200)
  wait_for_dusk(edit game)
  game.wake()
  game.play(:walk(:east))
  expect game.phase == :over(:rain(shortfall: 0)) and game.beat() == 180 and game.survivors() == 3
}

test "the score is 20 for each heart in the band, and the belly that's left" {
  var game = quiet_day(:fifth, 157, hearts: 2)
  wait_for_dusk(edit game)
  expect game.phase == :over(:rain(shortfall: 0)) and game.score() == 11 * 20 + 7
}

test "losing the last heart to a predator ends the season at once" {
  alone = hearts(you: 1, bibi: 0, kito: 0, moss: 0, zuri: 0)
  var game = staged_day([200; band.size], alone, lull: 10)
  game.play(:walk(:east))
  while game.player().is_alive() and game.phase is :day { game.play(:look) }
  expect game.phase == :over(:caught) and game.beat() < 180
}

test "the box for being caught gives the day and the season" {
  var seat = Seat.new(5, has_clock: false)
  screen = seat.tap("\rl" + " ".repeat(138))
  expect_all(screen, ["Dusk in 41 ", "Taken"])
  expect_all(box_of(screen), [
    "On day 1, you were a moment too far from a hole.",
    "This was season 5.",
  ])
}

test "hiding all day ends in starvation, and Enter starts a new season" {
  var seat = Seat.new()
  expect seat.type("\r" + " ".repeat(185)).contains("Your supper was 50 short")
  expect seat.type("\r").contains("Day 2 of 5")
  _ = seat.type(" ".repeat(180))
  expect seat.type("\r" + " ".repeat(180)).contains("Starved")
  expect seat.type("\r").contains("Day 1 of 5") and seat.app.game.seed == 2
}

test "season 0 follows the season with the highest number" {
  var seat = Seat.new(4294967295, has_clock: false)
  day = "\r" + " ".repeat(180)
  screen = seat.tap(day + "\r")
  expect screen.contains("Day 2 of 5") and log_of(screen) == ["The nights are getting colder."]
  expect_all(seat.tap(" ".repeat(180) + day), ["Starved", "This was season 4294967295."])
  expect seat.frame_after("\r").runs() == Seat.new(0, has_clock: false).frame_after("\r").runs()
}
