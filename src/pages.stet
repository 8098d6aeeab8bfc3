// The words of the help pages, and of the boxes at dusk and at the end.
import extra/term_ui as ui
import extra/tui { Style }
import ./duty
import ./game { Game, Outcome }
import ./larder { Kind }
import ./map_view
import ./world

const heading = Style { color: :yellow, bold: true }

fn menu_line(kind: Kind) -> Text {
  "  {map_view.morsel_glyph(kind)} {kind.name.pad_end(9)}{"{kind.depth}".pad_start(2)} scoops, feeds {kind.food}"
}

pub fn help(has_clock: Bool) {
  (dig, time) = if has_clock {
    ("dig, until it's done", "Time waits for you, unless you're digging, watching or bolting.")
  } else {
    ("dig one scoop", "Time waits for a key at every beat. Press d, w or b again to go on.")
  }

  ui.label("Whose Turn to Watch", style: heading)
  ui.text("""
    You are a meerkat, five days from the rain. Fill your belly by each dusk.
    A hungry night or a predator's strike costs one of your three hearts.
    The best food lies deep, and with your head in a hole you see nothing.
    So listen: steady peeping ♪ means a sentry is up. It covers the green,
    dotted ground, but can't see past the thorns beside its mound.
    Digging for a grub with nobody on watch soon draws a hunter.

    A companion stands guard once its belly is {duty.well_fed}, and quits at {duty.hungry}. Give it a
    scorpion, or take a shift so that it dares to dig deep and fill up.
    """)
  ui.label("")
  ui.label("{menu_line(:beetle).pad_end(38)}@ you     B K M Z your companions")
  ui.label("{menu_line(:scorpion).pad_end(38)}/\\ mound  %% thorns  () bolt hole")
  ui.label("{menu_line(:grub).pad_end(38)}J! jackal  E! eagle  [] b's hole")
  ui.text("""

    Arrows or hjkl  walk                  w    keep watch, on a mound
    d      {dig.pad_end(31)}b    bolt for the hole marked []
    Space  look up (sand slips back)      e g  eat or give a scorpion
    c      call in a favor: a companion that owes you minds your dig

    b runs for the nearest hole, or up to 2 steps farther so as not to run at
    an alarm, and keeps to it. "Bolt:" gives the way, even if [] isn't shown.
    {time}
    """)
  ui.label("Press Enter to play. Tab shows page 2, on favors and soft calls.", style: heading)
}

pub fn favors_help() {
  ui.label("Favors", style: heading)
  ui.text("""
    A companion owes you a favor once you give it a scorpion, or once it eats
    a grub in earshot of your watch. It owes one at most, and keeps it
    overnight. A * after its name shows that it owes you.

    Stand where you mean to dig, and press c. That takes a beat, and lifts
    your head. The fullest in earshot that owes you will mind you, if its
    belly is {duty.well_fed}, or it's a guard and above {duty.hungry}. If not, or if it's too
    near dusk for it to walk to its post, you keep the favor.

    Your minder goes to the nearest mound that sees that spot, marked >/\\,
    and gives way to no other sentry. It minds you for {world.minding_beats} beats, unless
    hunger, death or dusk comes first. You can have one minder at a time.
    """)
  ui.label("")
  ui.label("Soft calls", style: heading)
  ui.text("""
    A bark sets off a hunter's rush. So from its post, your minder calls a
    stalker softly. You hear ? and "Hush! Eagle, west, 14 steps", even in a
    dig, and can run or finish. A stalking jackal takes 1 step a beat, and an
    eagle 2. Like an alarm, a soft call stops the clock and a held key.

    Your minder barks if the hunter is rushing, or within 4 spots of either of
    you, or if you're in a bolt hole. The others hide, but bark if they see it.
    """)
  ui.label("")
  ui.label("Press Enter to play. Tab goes back to page 1.", style: heading)
}

fn cold_night(shortfall: Size) {
  ui.text("Your supper was {shortfall} short. The cold night costs you a heart.")
}

pub fn dusk(game: Game, shortfall: Size) {
  if shortfall == 0 {
    ui.text("You sleep warm and full, with {game.belly()} to spare for tomorrow.")
  } else {
    cold_night(shortfall)
  }
}

pub table ending_title(outcome: Outcome) -> Str {
  :rain(_) => "Rain!"
  :caught  => "Taken"
  :starved => "Starved"
}

table band_report(survivors: Int) -> Str {
  0    => "Nobody is left to keep watch for you."
  1    => "One companion is beside you."
  2    => "Two companions are beside you."
  3    => "Three companions are beside you."
  else => "The whole band is beside you."
}

pub fn ending(game: Game, outcome: Outcome) {
  day = game.today.number()
  match outcome {
    :rain(shortfall) => {
      if shortfall > 0 { cold_night(shortfall) }
      ui.text("You wake to thunder, and the sand boils with termites.")
      ui.text(band_report(game.survivors()))
      ui.text("Score: {game.score()}")
    }
    :caught => ui.text("On day {day}, you were a moment too far from a hole.")
    :starved => ui.text("On night {day}, there was too little in your belly to keep out the cold.")
  }

  ui.label("This was season {game.seed}.", style: Style { dim: true })
}
