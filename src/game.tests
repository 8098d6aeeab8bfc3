// Helpers that let other test files set up a game, and look at the world behind it.
import ./world { bellies, debts }

// The day as it really is, which only a test may see.
pub fn world_of(game: Game) -> read World { game.world }

// Makes b run for that hole, as if a bolt were under way.
pub fn aim_bolt(edit game: Game, hole: Spot) { game.bolting_to = hole }

// Starts a day with the band like this. Unless `lull` is short, no predator comes.
pub fn staged_day(
  bellies: [Size; band.size],
  hearts: [Size; band.size] = [3; band.size],
  debtors: [Who] = [],
  today: Day = :first,
  lull: Size = 1000,
) -> Game {
  dawn(1, today, World.new(random.new(1), bellies, lull, hearts, debts(debtors)))
}

// Starts that day with this much in the player's belly, with no predators, and without Kito.
pub fn quiet_day(today: Day, belly: Size, hearts: Size = 3) -> Game {
  fed = bellies(you: belly, bibi: 0, kito: 0, moss: 0, zuri: 0)
  staged_day(fed, world.hearts(you: hearts, kito: 0), today: today)
}

pub fn wait_for_dusk(edit game: Game) {
  while game.phase is :day { game.play(:look) }
}
