// Draws the map. A spot is two columns wide, so that it's about square.
import extra/tui { Color, Frame, Style }
import ./band { Posture }
import ./game { Game }
import ./land { Spot }
import ./larder { Kind }

pub const columns = land.width * 2

const black: Color = :numbered(16)

table morsel_glyph(kind: Kind) -> Str {
  :beetle   => "•"
  :scorpion => "§"
  :grub     => "∞"
}

table posture_glyph(posture: Posture) -> Str {
  :upright     => " "
  :digging     => "v"
  :watching(_) => "^"
}

// The sand is bright where the player can see it now, and the whole map is grey while she digs.
fn sand_color(game: Game, spot: Spot) -> Color {
  if game.player().posture is :digging { return :numbered(245) }
  if game.player().sees(spot) { :numbered(223) } else { :numbered(180) }
}

fn mark(edit frame: Frame, game: Game, spot: Spot, glyph: Str, color: Color) {
  style = Style { color, background: sand_color(game, spot), bold: true }
  frame.put(spot.x * 2, spot.y, glyph.pad_end(2), style)
}

pub fn draw(edit frame: Frame, game: Game) {
  ground = game.land()
  for spot in land.all_spots() {
    mark(edit frame, game, spot, if ground.has_thorns_at(spot) { "%%" } else { "" }, :numbered(22))
  }

  for hole in ground.holes { mark(edit frame, game, hole, "()", black) }
  for mound in ground.mounds { mark(edit frame, game, mound.at, `/\`, :numbered(52)) }
  for morsel in game.chart.morsels {
    mark(edit frame, game, morsel.at, morsel_glyph(morsel.kind), :numbered(53))
  }

  player = game.player()
  style = Style { color: :numbered(231), background: black, bold: true }
  frame.put(player.at.x * 2, player.at.y, "@{posture_glyph(player.posture)}", style)
}
