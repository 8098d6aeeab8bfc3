# Whose Turn to Watch
A terminal game about a meerkat who can't see the sky while she digs.

The rain is five days off. Fill your belly by each dusk, and don't get caught: a hungry night or a
predator's strike costs one of your three hearts. The best grubs lie deep, and your map freezes
while you dig, so listen for the peeping that means someone is on watch. Companions stand guard
only when they're well fed, and thorns blind each mound on a side or two. To buy the safety for a
long dig, give a scorpion to a companion who is nearly full, or take a shift so that the others
dare to dig deep and fill up. Either can earn you a favor.

## Running it
It needs a terminal of at least 80 by 24.

    stet build
    tmp/main              # a new season
    tmp/main --seed 1     # the season that has that number
    tmp/main --turns      # no clock: every beat waits for a key

| Key | What it does |
|-|-|
| Arrows, or h j k l | Walk |
| d | Dig for a beetle `•`, a scorpion `§` or a grub `∞`, until it comes up |
| Space | Look up, or wait a beat |
| b | Bolt for a hole `()`: the one that's marked `[]` |
| w | Keep watch on a mound `/\`, until you do something else |
| e, g | Eat the scorpion that you carry, or give it away |
| c | Call a companion that owes you a favor, to mind your dig |
| ?, q | Help, quit. Tab turns the help's page |

Green, dotted ground is what the sentry can see. The strip under the map is what you've heard: `♪`
for peeping, `~` when the sentry is about to quit, `_` for silence, `?` for a soft call and `!` for
an alarm. An alarm stops the clock. Silence doesn't.

An alarm also stops the key that you're holding, until you've let go of it for 0.7 s. Other keys
work at once, and b always does, as does Space in a hole. A terminal can't tell quick taps from a
held key, so taps that are less than 0.7 s apart are ignored too.

## Bolting
b runs for the nearest hole, unless you hear a bark or a soft call, and that hole is more than 2
steps away and lies toward it. Then b runs for the nearest hole that doesn't, if that's at most 2
steps farther. Ties go to the northernmost, then the westernmost. A hole lies toward an alarm if the
walk there has more steps in the direction that's named beside the strip than against it.

Once you've bolted, b keeps to that hole whatever you hear, until you end a beat in any hole, or
spend one on something else.

The map marks b's hole `[]`, unless someone is in it, and the roster gives the way there, as in
"Bolt: 5 steps north-west". Neither is shown while you're in a hole, or once the day is over. Your
map can't change during a dig, so there's no mark while you dig on a spot where an alarm could move
it. The roster's line always follows what you hear.

## Favors
A companion owes you a favor once you give it a scorpion, or once it eats a grub while you're on
watch in its earshot. It owes one at most, and keeps it overnight. The roster puts a `*` after its
name.

Stand where you mean to dig, and press c, which takes a beat and lifts your head. Of those in
earshot that owe you, the fullest answers that's well fed (60), or on watch and not hungry (above
45). Its favor is then spent. If nobody answers, the log says why, and you keep your favors.

Your minder goes to the nearest mound that sees the spot where you called, which the map marks
`>/\`. It gives way to no sentry, not even you. It minds you for 40 beats, which the roster counts
down, and is then an ordinary guard. Hunger, death or dusk ends that sooner. Like the rest, that mark
and the count freeze while you dig.

A bark sets off a hunter's rush. So on watch at its post, a minder calls softly about one that's
still stalking, and stays up while the others hide. You hear "Hush! Eagle, west, 14 steps", measured
from you afresh at each beat, even in a dig, and can choose between running and finishing. A
stalking jackal takes 1 step a beat, and an eagle 2. A soft call puts nothing on your map. It stops
the clock and a held key as an alarm does, and a bark that follows it stops them again.

The minder barks after all if the hunter is within 4 spots of it or of you, or if you're in a bolt
hole. Everyone else still barks at what they see, and a bark drowns a soft call.

## What's proved
- **Digging.** A beat that leaves you digging doesn't change your map's record, and the news that's
  made of it has no line about a companion's food. The wording of the news, and that nothing else
  gets into the log, are only tested.
- **The map.** With your head up, an update records just the food and predators in view, and keeps
  no food in view that has gone. A companion is newly placed only if it's in earshot or lost. That
  every such companion is placed, and that food out of sight is remembered, are only tested.
- **Food.** A morsel has one eater at most, and what's eaten stays eaten. A belly gains just the
  morsels that it ate, burns 1 in every 3 beats, pays for the night, and starts the next day with
  what was left.
- **Your hole.** Unless a companion was already digging on the spot where you stand, no beat leaves
  it digging there, or gives it what's buried there. That the last scoop wins, that a companion
  finds something else to do, and that the log tells you when you're beaten are only tested.
- **Gifts.** A scorpion that you give feeds the nearest companion within two steps, and of those
  the fullest, as they were when you pressed g. That a gift isn't wrongly refused is only tested.
- **Sentries.** Whoever is on watch stands on a mound, and has that mound's blind sides. A meerkat
  calls a predator, softly or aloud, just when it's hunting and in view: never from down a dig, out
  of range or on its mound's blind side. That the thorns grow on those sides is only tested.
- **Cover.** Ground counts as covered just where the sentry on your map would see a predator. By
  day, with your head up, that's a real sentry in earshot, and there's none only if none is in
  earshot. Painting that ground green is only tested.
- **Sounds.** Digging or not, you're given peeping only from another meerkat who is on watch in
  earshot, and silence only if there's none. By day, you're given a bark just when someone in
  earshot barks, with the species of a hunter that the caller sees and its direction from you, and
  the peeping is ragged just when that sentry's belly is down to 48. Which of several barks you hear
  is only tested.
- **Soft calls.** A call is soft just when a minder on watch at its post makes it, about a stalker
  more than 4 spots from you both, while you're not in a hole. By day, you're given one just when
  it's in earshot and no bark is, with the true species, direction and steps of the nearest hunter
  that's being called. As calls spread, only a bark sets off a rush, and a minder takes no fright at
  its own soft call. That nothing else sets off a rush is only tested.
- **Favors.** A minding begins only when you call, and uses up its own minder's favor. It keeps its
  minder and its post, lasts 40 beats at most, and ends at dusk. No beat leaves a hungry minder. A
  living companion's favor goes only when a call makes it your minder, so an unanswered call spends
  none, and nor does the night. How favors are earned, and that a minding isn't cut short, are only
  tested.
- **The call.** It's answered just when you have no minder, a mound sees you, and a debtor in
  earshot has the belly for it. The fullest of those answers, and its post is the nearest mound that
  sees you. That c makes the call after the beat's burn, the ties, the reason that's given for no
  answer, and that the minder gets to its post are only tested.
- **Jobs.** At each of its turns, a companion chooses to guard only if it's well fed and hears no
  peeping, and gives up just when it's hungry or hears another sentry. A minder chooses as if it
  heard none. No beat, with a call or without, makes a guard of one that isn't well fed, or leaves a
  hungry one on watch. That a guard then reaches a mound, that it hides at an alarm, and what a
  companion dares to dig are only tested.
- **Holes.** Nobody who ends a beat in a bolt hole is hurt during that beat. A hungry night still
  costs you a heart there.
- **Bolting.** A hole that's given to the map to mark is b's, and only a dig leaves b's unmarked. By
  day and in the open, b always has a hole, which is at most 2 steps farther than the nearest, even
  in the middle of a bolt. It takes you 2 steps nearer to that hole, or into it, and doesn't switch
  to another. For a given alarm, the choice of hole follows the rule above, with its ties. That the
  choice is given the alarm that you hear, that any other beat ends a bolt, which of two nearest
  holes is the usual one, and which digs have a mark are only tested.
- **Hearts.** Hearts never come back within a season, and a meerkat is gone just when it has none.
  A night takes one only from you, and only if you go short. That each strike takes exactly one is
  only tested.

The rest is only tested: how animals move, the score, the endings, the clock, the keys and all
that's drawn. Bots play whole seasons to check the rules and the log at every beat, and to check
that helping with the watch wins more often than reckless, timid or selfish play. They also play
whole days on the screen, where the map, the cover, the sounds and the roster are compared with what
the player knows. Forty seasons without a call, with each bolt steered to the nearest hole, are
compared with how they went before favors, and fifty without b with how they went before b heeded
alarms. Indexes and sums are checked as it runs.
