// Draws the map. A spot is two columns wide, so that it's about square.
import extra/tui { Color, Frame, Style }
import ./land { Spot }
import ./world { World }

pub const columns = land.width * 2

const sand: Color = :numbered(180)

fn mark(edit frame: Frame, spot: Spot, glyph: Str, color: Color) {
  frame.put(spot.x * 2, spot.y, glyph, Style { color, background: sand, bold: true })
}

pub fn draw(edit frame: Frame, day: World) {
  for spot in land.all_spots() {
    mark(edit frame, spot, if day.land.has_thorns_at(spot) { "%%" } else { "  " }, :numbered(22))
  }

  for hole in day.land.holes { mark(edit frame, hole, "()", :numbered(16)) }
  for mound in day.land.mounds { mark(edit frame, mound.at, `/\`, :numbered(88)) }

  mark(edit frame, day.player, "@", :numbered(16))
}
