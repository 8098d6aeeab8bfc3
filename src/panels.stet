// The text around the map.
import extra/term_ui as ui
import extra/tui { Color, Run, Style }
import ./band { Meerkat, Posture, Who }
import ./duty
import ./game { Game }
import ./hearing { Sound }
import ./news { Tone }
import ./season { Day }

const faint = Style { dim: true }
const bold = Style { bold: true }

// This follows the name of a companion that owes her a favor.
const favor_mark = "*"

// The number of past beats that the strip of sounds shows.
const strip_beats = 30

fn bar(amount: Int, full: Int, cells: Int, color: Color) -> List<Run> {
  filled = min(amount * cells / full, cells)
  [
    Run { text: "█".repeat(filled), style: Style { color } },
    Run { text: "░".repeat(cells - filled), style: faint },
  ]
}

table sound_mark(sound: Sound) -> (Str, Color) {
  :silence        => ("_", :usual)
  :peep(_)        => ("♪", :green)
  :ragged_peep(_) => ("~", :yellow)
  :soft_call(_)   => ("?", :magenta)
  :bark(_)        => ("!", :red)
}

fn sound_caption(game: Game, sound: Sound) -> Text {
  match sound {
    :silence if game.player().posture is :watching(_) => "You peep, and the others dig deep."
    :silence => "No peeping. Nobody near is on watch."
    :peep(who) => "peep, peep, peep: {who.title} is on watch."
    :ragged_peep(who) => "peep... peep? {who.title} is getting hungry."
    :soft_call(call) => "Hush! {call.species.title}, {call.bearing.title}, {call.steps} steps"
    :bark(bark) => {
      advice = if game.land().holes.has(game.player().at) { "Stay in." } else { "Press b." }
      "ALARM! {bark.species.title}, {bark.bearing.title}! {advice}"
    }
  }
}

// One mark for each beat, with the newest on the right.
pub fn sound_strip(game: Game) {
  recent = game.sounds.last_items(strip_beats)
  var runs: List<Run> = [Run { text: "You hear {" ".repeat(strip_beats - recent.size)}" }]
  for sound in recent {
    (mark, color) = sound_mark(sound)
    runs.push(Run { text: mark, style: Style { color } })
  }

  now = game.last_sound()
  style = Style { color: sound_mark(now).1, bold: true, reverse: now.is_alarm() }
  runs += [Run { text: " " }, Run { text: sound_caption(game, now), style }]
  ui.styled_text(runs, wraps: false)
}

table tone_color(tone: Tone) -> Color {
  :plain => :usual
  :good  => :green
  :bad   => :red
}

// Lines fade after this many beats.
const fresh_beats = 4

pub fn log(game: Game, rows: Size) {
  for line in game.lines.last_items(rows) {
    is_old = game.beat() - line.beat > fresh_beats
    ui.label(line.text, style: Style { color: tone_color(line.tone), dim: is_old })
  }
}

fn appetite(belly: Size) -> (Str, Color) {
  if belly >= duty.well_fed { return ("well fed", :green) }
  if belly > duty.hungry { ("peckish", :yellow) } else { ("hungry", :red) }
}

table posture_word(posture: Posture) -> Str {
  :upright     => "roaming"
  :digging     => "digging"
  :watching(_) => "on watch"
  :lost        => "is gone"
}

// Shows a companion as the chart has it, which isn't always as it is.
fn companion(game: Game, who: Who) {
  glimpse = game.chart.glimpse_of(who) else panic("everyone is seen at the burrow at dawn")
  age = game.beat() - glimpse.beat
  meerkat = glimpse.meerkat
  if not meerkat.is_alive() { return ui.label("{who.title} is gone.", style: faint) }

  doing = if meerkat.fright > 0 {
    "hiding"
  } else if meerkat.job is :guard and meerkat.posture is :upright {
    "to a mound"
  } else {
    posture_word(meerkat.posture)
  }

  status = if age == 0 { "{doing}" } else { "seen {age} ago" }
  style = Style { dim: age > 0, bold: age == 0 }
  mark = if game.chart.debtors.has(who) { favor_mark } else { "" }
  ui.styled_text(
    [heart_marks(meerkat), Run { text: " {who.title}{mark} {status}", style }],
    wraps: false,
  )
  (word, color) = appetite(glimpse.belly)
  ui.styled_text(
    bar(glimpse.belly, duty.stuffed, 10, color) + [Run { text: " {glimpse.belly} {word}" }],
    wraps: false,
  )
}

fn heart_marks(meerkat: Meerkat) -> Run {
  text = "♥".repeat(meerkat.hearts).pad_end(band.full_hearts, '-')
  Run { text, style: Style { color: :red } }
}

fn player(game: Game) {
  name = Run { text: " You", style: bold }
  ui.styled_text([heart_marks(game.player()), name], wraps: false)
  if game.phase is not :day { return ui.label("{game.belly()} left in your belly") }

  color: Color = if game.belly() >= game.need() { :green } else { :cyan }
  amount = Run { text: " {game.belly()} of {game.need()}" }
  ui.styled_text(bar(game.belly(), game.need(), 10, color) + [amount], wraps: false)
}

// The row is left blank when there's no hole to run for, so that those under it don't jump.
fn way_to_hole(game: Game) {
  hole = game.bolt_hole() else return ui.label("")
  from = game.player().at
  ui.label("Bolt: {from.steps_to(hole).with_noun("step")} {from.bearing_of(hole).title}")
}

// Says what the player is doing, or could do where she stands.
fn prospects(game: Game) {
  here = game.player()
  if game.has_scorpion() {
    ui.label("§ in your mouth: e eats", style: bold)
    ui.label(
      if game.gift_taker() is some(who) {
        "g gives it to {who.title}"
      } else {
        "Nobody's in reach for g"
      }
    )
  } else if game.underfoot() is some(morsel) {
    is_digging = here.posture is :digging
    ui.label(
      if is_digging { "Head down: you're blind" } else { "A {morsel.kind.name}: d digs" },
      style: bold,
    )
    left = Run { text: " {morsel.scoops_left()} to go" }
    ui.styled_text(bar(morsel.dug, morsel.kind.depth, 15, :magenta) + [left], wraps: false)
  } else if game.land().mound_at(here.at) is some(mound) {
    ui.label(
      if here.posture is :watching(_) { "You're on watch" } else { "A mound: w keeps watch" },
      style: bold,
    )
    ui.label("Blind: {mound.blind_sides.map(side => side.name).join(", ")}")
  } else if game.land().holes.has(here.at) {
    ui.label("Safe in a bolt hole", style: bold)
  }
}

pub fn header(game: Game) {
  title = Run { text: "Whose Turn to Watch", style: bold }
  dusk = "Dusk in {game.beats_left()}".pad_start(19)
  day = Run { text: "      Day {game.today.number()} of {Day.all.size} {dusk} " }
  sun = bar(game.beats_left(), season.day_beats, 24, :yellow)
  ui.styled_text([title, day] + sun, wraps: false)
}

pub fn roster(game: Game) {
  player(game)
  way_to_hole(game)
  ui.column(height: :fixed(3), () => prospects(game))
  for who in band.companions { companion(game, who) }
  if not game.chart.debtors.is_empty() { ui.label("{favor_mark} owes you a favor", style: faint) }
  if game.minding() is some(minding) {
    ui.label("{minding.who.title} minds you: {minding.beats_left.with_noun("beat")}", style: bold)
  }
}
