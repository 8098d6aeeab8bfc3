import ./seat { Cell, Seat, expect_all, map_cells }

test "a companion that's out of earshot is shown as it last was, on gray and not on blue" {
  var seat = Seat.new(1, has_clock: false)
  screen = seat.tap("\r" + "l".repeat(13))
  expect_all(screen, ["Dusk in 167", "Moss seen 4 ago"])
  expect belly_row(screen, :moss).ends_with(" 37 hungry")

  later = seat.tap("   ")
  expect later.contains("Moss seen 7 ago") and belly_row(later, :moss).ends_with(" 37 hungry")

  cells = map_cells(seat.frame_after(""))
  moss = seat.offset(-17, 4)
  bibi = seat.app.game.chart.glimpse_of(:bibi)?.meerkat.at else panic("Bibi is on the chart")
  expect cells[moss.y][moss.x] == Cell { char: 'M', background: :numbered(240) }
  expect cells[bibi.y][bibi.x] == Cell { char: 'B', background: :numbered(25) }
}

// The roster gives a companion's belly in the row under its name.
fn belly_row(screen: Str, who: Who) -> Str {
  rows = screen.lines()
  named = rows.find_where(row => row.contains(who.title)) else panic("it isn't in the roster")
  rows[named + 1].trim()
}
