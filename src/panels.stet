// The text around the map.
import extra/term_ui as ui
import extra/tui { Color, Run, Style }
import ./band { Posture, Who }
import ./duty
import ./game { Game }
import ./hearing { Sound }
import ./news { Tone }

const faint = Style { dim: true }

// The number of past beats that the strip of sounds shows.
const strip_beats = 30

fn bar(amount: Int, full: Int, cells: Int, color: Color) -> List<Run> {
  filled = min(amount * cells / full, cells)
  [
    Run { text: "█".repeat(filled), style: Style { color } },
    Run { text: "░".repeat(cells - filled), style: faint },
  ]
}

table sound_mark(sound: Sound) -> (Str, Color) {
  :silence        => ("_", :usual)
  :peep(_)        => ("♪", :green)
  :ragged_peep(_) => ("~", :yellow)
  :alarm(_)       => ("!", :red)
}

fn sound_caption(game: Game, sound: Sound) -> Text {
  match sound {
    :silence if game.player().posture is :watching(_) => "You peep, and the others dig deep."
    :silence => "No peeping. Nobody near is on watch."
    :peep(who) => "peep, peep, peep: {who.title} is on watch."
    :ragged_peep(who) => "peep... peep? {who.title} is getting hungry."
    :alarm(bark) => "ALARM! {bark.species.title}, {bark.bearing}! Press b."
  }
}

// One mark for each beat, with the newest on the right.
pub fn sound_strip(game: Game) {
  recent = game.sounds.last_items(strip_beats)
  var runs: List<Run> = [Run { text: "You hear {" ".repeat(strip_beats - recent.size)}" }]
  for sound in recent {
    (mark, color) = sound_mark(sound)
    runs.push(Run { text: mark, style: Style { color } })
  }

  now = game.last_sound()
  style = Style { color: sound_mark(now).1, bold: true, reverse: now is :alarm(_) }
  runs += [Run { text: " " }, Run { text: sound_caption(game, now), style }]
  ui.styled_text(runs, wraps: false)
}

table tone_color(tone: Tone) -> Color {
  :plain => :usual
  :good  => :green
  :bad   => :red
}

// Lines fade after this many beats.
const fresh_beats = 4

pub fn log(game: Game, rows: Size) {
  for line in game.lines.last_items(rows) {
    is_old = game.beat() - line.beat > fresh_beats
    ui.label(line.text, style: Style { color: tone_color(line.tone), dim: is_old })
  }
}

fn appetite(belly: Size) -> (Str, Color) {
  if belly >= duty.well_fed { return ("well fed", :green) }
  if belly > duty.hungry { ("peckish", :yellow) } else { ("hungry", :red) }
}

table posture_word(posture: Posture) -> Str {
  :upright     => "about"
  :digging     => "digging"
  :watching(_) => "on watch"
  :lost        => "is gone"
}

// Shows a companion as the chart has it, which isn't always as it is.
fn companion(game: Game, who: Who) {
  glimpse = game.chart.glimpse_of(who) else panic("everyone is seen at the burrow at dawn")
  age = game.beat() - glimpse.beat
  meerkat = glimpse.meerkat
  doing = if meerkat.job is :guard and meerkat.posture is :upright {
    "off to a mound"
  } else {
    posture_word(meerkat.posture)
  }

  status = if age == 0 { "{doing}" } else { "seen {age} ago" }
  ui.label("{who.title} {status}", style: Style { dim: age > 0, bold: age == 0 })
  (word, color) = appetite(glimpse.belly)
  ui.styled_text(
    bar(glimpse.belly, duty.stuffed, 10, color) + [Run { text: " {glimpse.belly} {word}" }],
    wraps: false,
  )
}

pub fn roster(game: Game) {
  ui.label("You: belly {game.belly()}")
  for who in band.companions { companion(game, who) }
}
