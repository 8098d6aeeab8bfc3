// What gets onto the player's map, and what stays on it. For a dig, see blindness.tests.
import ./game { Game, world_of }
import ./land
import ./seat { Cell, Seat, expect_all, map_cells }

// The roster gives a companion's belly in the row under its name.
fn belly_row(screen: Str, who: Who) -> Str {
  rows = screen.lines()
  named = rows.find_where(row => row.contains(who.title)) else panic("it isn't in the roster")
  rows[named + 1].trim()
}

test "the chart starts with just the food that's in sight" (seed: u32) {
  game = Game.new(seed)
  expect game.chart.morsels
    == world_of(game).larder.morsels.filter(morsel => { land.middle.is_within(4, morsel.at) })
}

test "food that has gone out of sight is remembered, even once it's eaten" {
  var game = Game.new(1)
  for _ in 0..10 { game.play(:walk(:west)) }
  left_behind = game.chart.morsels.filter(morsel => not game.player().sees(morsel.at))
  for _ in 0..60 { game.play(:look) }
  expect left_behind.all(morsel => game.chart.morsels.has(morsel))
  expect left_behind.any(morsel => world_of(game).larder.buried_at(morsel.at) is none)
}

test "the chart shows a predator only where the player can see it" (seed: u32) {
  var game = Game.new(seed)
  for _ in 0..150 {
    game.play(:look)
    expect game.chart.prowlers
      == world_of(game).prowlers.filter(predator => land.middle.is_within(4, predator.at))
  }
}

test "with her head up, the player can place every companion in earshot" {
  var game = Game.new(1), beyond_sight = 0
  for _ in 0..60 {
    game.play(:look)
    for who in band.companions {
      meerkat = world_of(game).meerkat(who)
      is_current = game.chart.glimpse_of(who)?.beat == game.beat()
      expect is_current == land.middle.is_within(14, meerkat.at)
      if is_current { expect game.chart.glimpse_of(who)?.meerkat == meerkat }
      if is_current and not game.player().sees(meerkat.at) { beyond_sight += 1 }
    }
  }

  expect beyond_sight > 0
}

test "a companion that's out of earshot is shown as it last was, on gray and not on blue" {
  var seat = Seat.new(1, has_clock: false)
  screen = seat.tap("\r" + "l".repeat(13))
  expect_all(screen, ["Dusk in 167", "Moss seen 4 ago"])
  expect belly_row(screen, :moss).ends_with(" 37 hungry")

  later = seat.tap("   ")
  expect later.contains("Moss seen 7 ago") and belly_row(later, :moss).ends_with(" 37 hungry")

  cells = map_cells(seat.frame_after(""))
  moss = seat.offset(-17, 4)
  bibi = seat.app.game.chart.glimpse_of(:bibi)?.meerkat.at else panic("Bibi is on the chart")
  expect cells[moss.y][moss.x] == Cell { char: 'M', background: :numbered(240) }
  expect cells[bibi.y][bibi.x] == Cell { char: 'B', background: :numbered(25) }
}
