// Draws the map. A spot is two columns wide, so that it's about square.
import extra/tui { Color, Frame, Style }
import ./band { Meerkat, Posture }
import ./game { Game }
import ./land { Spot }
import ./larder { Kind }
import ./predators { Predator }

pub const columns = land.width * 2

// All of the map's colors are here. A 16-color terminal shows the nearest color that it has, and
// may show bold as bright. So each is chosen to have another hue there than any background that
// it's drawn on. A dig's darker gray counts as black, which is why holes are navy.
const hole_color: Color = :numbered(17)   // navy
const mound_color: Color = :numbered(52)  // dark red
const food_color: Color = :numbered(53)   // dark purple

// An animal is drawn on a badge, which hides the ground.
const badge_text_color: Color = :numbered(231)  // white

table Badge        | background: Color {
  player           | :numbered(16)   // black
  companion        | :numbered(25)   // blue
  stale_companion  | :numbered(240)  // gray
  hunter           | :numbered(160)  // red
  leaving_predator | :numbered(95)   // brown
}

// Ground that the sentry covers is green. It's bright where the player can see it now, and the
// whole map is gray while she digs.
table sand_color(is_digging: Bool, is_covered: Bool, is_in_sight: Bool) -> Color {
  true  | true  | _     => :numbered(248)
  true  | false | _     => :numbered(244)
  false | true  | true  => :numbered(193)
  false | true  | false => :numbered(150)
  false | false | true  => :numbered(222)
  false | false | false => :numbered(179)
}

// Thorns and the cover's dots are dark green. By day it's dark enough to count as black, since the
// cover is green too.
table scrub_color(is_digging: Bool) -> Color {
  true  => :numbered(22)
  false => :rgb(35, 52, 35)
}

pub table morsel_glyph(kind: Kind) -> Str {
  :beetle   => "•"
  :scorpion => "§"
  :grub     => "∞"
}

table posture_glyph(posture: Posture) -> Str {
  :upright     => " "
  :digging     => "v"
  :watching(_) => "^"
  :lost        => "x"
}

// Cover is the ground that the sentry can see, which is drawn green and dotted.
fn is_covered(game: Game, spot: Spot) -> Bool {
  // Cover is promised just where the sentry on her chart would see a predator.
  claim result == (game.chart.sentry is some(sentry) and band.is_in_view(sentry, spot))

  game.chart.sentry is some(sentry) and sentry.sees(spot)
}

fn mark(edit frame: Frame, game: Game, spot: Spot, glyph: Str, color: Color) {
  player = game.player()
  background = sand_color(player.posture is :digging, is_covered(game, spot), player.sees(spot))
  frame.put(spot.x * 2, spot.y, glyph.pad_end(2), Style { color, background, bold: true })
}

fn Badge.style(self) -> Style {
  Style { color: badge_text_color, background: @background, bold: true }
}

fn draw_meerkat(edit frame: Frame, meerkat: Meerkat, badge: Badge) {
  initial = if meerkat.who is :you { "@" } else { meerkat.who.title.first_bytes(1) }
  glyph = "{initial}{posture_glyph(meerkat.posture)}"
  frame.put(meerkat.at.x * 2, meerkat.at.y, glyph, badge.style())
}

fn draw_predator(edit frame: Frame, predator: Predator) {
  (sign, badge) = if predator.is_hunting() {
    ("!", Badge.hunter)
  } else {
    (" ", Badge.leaving_predator)
  }

  glyph = predator.species.title.first_bytes(1) + sign
  frame.put(predator.at.x * 2, predator.at.y, glyph, badge.style())
}

pub fn draw(edit frame: Frame, game: Game) {
  ground = game.land()
  scrub = scrub_color(game.player().posture is :digging)
  for spot in land.all_spots() {
    // The dots show the sentry's cover on a terminal that has no color.
    sand = if is_covered(game, spot) { "." } else { "" }
    mark(edit frame, game, spot, if ground.has_thorns_at(spot) { "%%" } else { sand }, scrub)
  }

  for hole in ground.holes { mark(edit frame, game, hole, "()", hole_color) }
  if game.marked_hole() is some(hole) { mark(edit frame, game, hole, "[]", hole_color) }
  for mound in ground.mounds { mark(edit frame, game, mound.at, `/\`, mound_color) }
  for morsel in game.chart.morsels {
    mark(edit frame, game, morsel.at, morsel_glyph(morsel.kind), food_color)
  }

  // A companion stays where it was last placed, until the player finds that it has left.
  for glimpse in game.chart.companions {
    if not glimpse.meerkat.is_alive() { continue }
    if glimpse.beat == game.beat() {
      draw_meerkat(edit frame, glimpse.meerkat, :companion)
    } else if not glimpse.has_left {
      draw_meerkat(edit frame, glimpse.meerkat, :stale_companion)
    }
  }

  for predator in game.chart.prowlers { draw_predator(edit frame, predator) }
  draw_meerkat(edit frame, game.player(), :player)

  // This points at the post from beside it, so that it shows even when someone is standing there.
  if game.minding()?.post.at is some(post) {
    frame.put(post.x * 2 - 1, post.y, ">", Badge.companion.style())
  }
}
