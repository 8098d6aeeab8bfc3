# Whose Turn to Watch
A terminal game about a meerkat who can't see the sky while she digs.

The rain is five days off. Fill your belly by each dusk, and don't get caught: a hungry night or a
predator's strike costs one of your three hearts. The best grubs lie deep, and your map freezes
while you dig, so listen for the peeping that means someone is on watch. Companions stand guard
only when they're well fed, and thorns blind each mound on a side or two. To buy the safety for a
long dig, give a scorpion to a companion who is nearly full, or take a shift so that the others
dare to dig deep and fill up.

## Running it
It needs a terminal of at least 80 by 24.

    stet build
    tmp/main              # a new season
    tmp/main --seed 1     # the season that has that number
    tmp/main --turns      # no clock: every beat waits for a key

| Key | What it does |
|-|-|
| Arrows, or h j k l | Walk |
| d | Dig for a beetle `•`, a scorpion `§` or a grub `∞`, until it comes up |
| Space | Look up, or wait a beat |
| b | Bolt for the nearest hole `()` |
| w | Keep watch on a mound `/\`, until you do something else |
| e, g | Eat the scorpion that you carry, or give it away |
| ?, q | Help, quit |

Green, dotted ground is what the sentry can see. The strip under the map is what you've heard: `♪`
for peeping, `~` when the sentry is about to quit, `_` for silence and `!` for an alarm. An alarm
stops the clock. Silence doesn't.

## What's proved
- A beat that leaves you digging doesn't change your map's record. Drawing it is only tested.
- Within a day, each belly gains just the morsels that it ate, a morsel has one eater at most, and
  what's eaten stays eaten. Carrying bellies over to the next day is only tested.
- A meerkat barks at a predator just when it's hunting and in view: never from down a dig, out of
  range or on a mound's blind side.
- You hear an alarm just when someone in earshot barks. Otherwise you hear peeping just when
  another meerkat is on watch in earshot. The species and the direction in an alarm are only tested.
- At each of its turns, a companion chooses to guard only if it's well fed and hears no peeping,
  and gives up just when it's hungry or hears another sentry. That it then reaches a mound, and that
  it hides at an alarm, are only tested.
- Nobody who ends a beat in a bolt hole is hurt during that beat.

The rest is only tested: what the map shows with your head up, how animals move, gifts, nights, the
clock and the screen. Bots play whole seasons to check the rules at every beat, and to check that
helping with the watch wins more often than reckless, timid or selfish play. Indexes and sums are
checked as it runs.
