# Whose Turn to Watch
A terminal game about a meerkat who can't see the sky while she digs.

The rain is five days off, and you win if you live to see it. Fill your belly by each dusk, and
don't get caught: a hungry night or a predator's strike costs one of your three hearts. The number
beside your belly is what it needs now to last the rest of the day and the night.

The best grubs lie deep, and your map freezes while you dig, so listen for the peeping that means
someone is on watch. Companions stand guard only when they're well fed, and thorns blind each mound
on a side or two. To buy the safety for a long dig, give a scorpion to a companion who is nearly
full, or take a shift so that the others dare to dig deep and fill up. Either can earn you a favor.
The others count on a sentry only as far as its peeping carries, so beyond that only a starving one
digs deep.

## Running it
It needs a terminal of at least 80 by 24. Sixteen colors will do, or none.

    stet build
    tmp/main              # a new season
    tmp/main --seed 1     # the season that has that number
    tmp/main --turns      # no clock: every beat waits for a key

| Key | What it does |
|-|-|
| Arrows, or h j k l | Walk |
| d | Dig for a beetle `•`, a scorpion `§` or a grub `∞`, until it comes up |
| Space | Look up, or wait a beat |
| b | Bolt for a hole `()`: the one that's marked `[]` |
| w | Keep watch on a mound `/\`, until you do something else |
| e, g | Eat the scorpion that you carry, or give it away |
| c | Call a companion that owes you a favor, to mind your dig |
| ?, q | Help, quit. Tab turns the help's page |

Time waits for a key. The clock runs only in a dig, a shift or a bolt.

Green, dotted ground is what the sentry can see. The strip under the map is what you've heard: `♪`
for peeping, `~` when the sentry is about to quit, `_` for silence, `?` for a soft call and `!` for
an alarm. An alarm stops the clock. Silence doesn't.

An alarm also stops the key that you're holding, until you've let go of it for 0.7 s. Other keys
work at once, and b always does, as does Space in a hole. A terminal can't tell quick taps from a
held key, so taps that are less than 0.7 s apart are ignored too.

## Bolting
b runs for the nearest hole, unless you hear a bark or a soft call, and that hole is more than 2
steps away and lies toward it. Then b runs for the nearest hole that doesn't, if that's at most 2
steps farther. Ties go to the northernmost, then the westernmost. A hole lies toward an alarm if the
walk there has more steps in the direction that's named beside the strip than against it.

Once you've bolted, b keeps to that hole whatever you hear, until you end a beat in any hole, or
spend one on something else.

The map marks b's hole `[]`, unless someone is in it, and the roster gives the way there, as in
"Bolt: 5 steps north-west". Neither is shown while you're in a hole, or once the day is over. Your
map can't change during a dig, so there's no mark while you dig on a spot where an alarm could move
it. The roster's line always follows what you hear.

## Favors
A companion owes you a favor once you give it a scorpion, or once it eats a grub while you're on
watch in its earshot. It owes one at most, and keeps it overnight. The roster puts a `*` after its
name.

Stand where you mean to dig, and press c, which takes a beat and lifts your head. Of those in
earshot that owe you, the fullest answers that's well fed (60), or a guard and not hungry (above
45). A guard may be on watch, on its way to a mound or hiding. Its favor is then spent. If nobody
answers, the log says why, and you keep your favors.

Nobody answers if it's too near dusk: that is, if the one that would has at least as many steps to
its post as there are beats left after the call's own. A minder that's delayed by hiding may still
come too late, and that favor stays spent.

Your minder goes to the nearest mound that sees the spot where you called, which the map marks
`>/\`. It gives way to no sentry, not even you. It minds you for 40 beats, which the roster counts
down, and is then an ordinary guard. Hunger, death or dusk ends that sooner. Like the rest, that mark
and the count freeze while you dig.

A bark sets off a hunter's rush. So on watch at its post, a minder calls softly about one that's
still stalking, and stays up while the others hide. You hear "Hush! Eagle, west, 14 steps", measured
from you afresh at each beat, even in a dig, and can choose between running and finishing. A
stalking jackal takes 1 step a beat, and an eagle 2. A soft call puts nothing on your map. It stops
the clock and a held key as an alarm does, and a bark that follows it stops them again.

The minder barks after all if the hunter is within 4 spots of it or of you, or if you're in a bolt
hole. Everyone else still barks at what they see, and a bark drowns a soft call.

## What's proved
The proofs are about what happens in the game, and what it lets you know. How that reaches you is
only tested: all that's drawn, the words in the log, the keys and the clock. So are how animals
move, the score and the endings. Each rule below is proved, apart from what follows "Only tested".

- **Digging.** While you dig, your map learns nothing new about food, companions or predators, and
  a beat's news has nothing about a companion's food. *Only tested:* that the mark `[]` stays still
  too, and that nothing else gets into the log.
- **The map.** Whenever it's updated with your head up, it gets just the food and predators that you
  can see, and drops any food that you can see has gone. It learns where a companion is only if that
  one is in earshot or dead. *Only tested:* that it's updated at every such beat, places every such
  companion, and remembers food that's out of sight.
- **Food.** A morsel has one eater at most, and what's eaten stays eaten. A belly gains just the
  morsels that it ate, burns 1 in every 3 beats, pays for the night, and starts the next day with
  what was left.
- **Your dig.** No companion digs on the spot where you stand, or gets what's buried there, unless
  it was already digging there. *Only tested:* that the last scoop wins a shared dig, that you're
  told when you lose one, and that a companion finds something else to do.
- **Gifts.** A scorpion that you give feeds the nearest companion within two steps, and of those
  the fullest, as they were when you pressed g. *Only tested:* that a gift isn't wrongly refused.
- **Sentries.** Whoever is on watch stands on a mound, and has that mound's blind sides. A meerkat
  warns of every hunting predator that it can see, softly or aloud, and of no other. It sees nothing
  while it digs, out of its range or on a blind side. *Only tested:* that the thorns grow on those
  sides.
- **Cover.** Ground counts as covered just where the sentry on your map would see a predator. By
  day, with your head up, your map has a sentry just when someone else is on watch in earshot, and
  it's one of those.
- **Sounds.** Digging or not, you hear peeping only if someone else is on watch in earshot, and
  silence only if nobody is. By day, the peeping is ragged just when that sentry's belly is down to
  48, and you hear a bark just when someone in earshot barks. It gives the species of a hunter that
  the caller sees, and its direction from you. *Only tested:* which of several barks you hear.
- **Soft calls.** A warning is soft just when your minder is on watch at its post, the hunter is
  stalking more than 4 spots from you both, and you're not in a hole. By day, you hear it just when
  it's in earshot and no bark is. It gives the true species, direction and steps of the nearest
  hunter that's being called. It sets off no rush, and doesn't frighten the minder. *Only tested:*
  that a bark sets off a rush, and nothing else does.
- **Favors.** A minding begins only when you call, and uses up that minder's favor. A living
  companion's favor is spent in no other way, so it outlasts an unanswered call and the night. A
  minding keeps its minder and its post, lasts 40 beats at most, and ends at dusk or when the minder
  is hungry. *Only tested:* how favors are earned, and that a minding doesn't end too soon.
- **The call.** A minder is found just when you have none, a mound sees you, and a companion in
  earshot owes you and is fed enough, as under "Favors" above. It's the fullest of those, and its
  post is the mound nearest to it that sees you. It answers just if it has fewer steps to go than
  the day has beats left, so no minding begins too near dusk for that walk. A guard that isn't
  hungry is never called too hungry to watch. *Only tested:* that c makes the call, after that
  beat's burn; who or which mound wins a tie; the other reasons for no answer; and that the minder
  gets to its post.
- **Jobs.** At each of its turns, a companion becomes a guard just when it's well fed and hears no
  peeping, and gives up just when it's hungry or hears another sentry. A minder pays no heed to
  peeping. Even after a call, no new guard is less than well fed, and no hungry companion stays on
  watch. While it forages, a well-fed companion takes no step out of earshot of the peeping.
  *Only tested:* that a guard reaches a mound and hides at an alarm, what a companion dares to dig,
  and that it never paces, walks a loop or idles beside food that it would dig.
- **Holes.** Nobody who ends a beat in a bolt hole is hurt during that beat. A hungry night still
  costs you a heart there.
- **Bolting.** By day and in the open, b always has a hole, at most 2 steps farther than the
  nearest, even in the middle of a bolt. Each beat of a bolt takes you 2 steps nearer to that hole,
  or into it, and doesn't change the hole. The hole that's chosen for the mark is b's, and one is
  always chosen unless you're digging. For any direction of alarm, b turns away just when "Bolting"
  above says, and to the hole that it says. *Only tested:* that b goes by the alarm that you hear,
  that a beat spent on something else ends a bolt and a refused key doesn't, which digs have a mark,
  and which of two nearest holes b takes when it doesn't turn away (not always the northern one).
- **Hearts.** Hearts never come back within a season, and a meerkat is gone just when it has none.
  A night takes one only from you, and only if you go short. *Only tested:* that each strike takes
  exactly one.

In the tests, bots play whole seasons to check the rules and the log at every beat, and to check
that helping with the watch wins more often than reckless, timid or selfish play. They also play
whole days on the screen, where the map, the cover, the sounds and the roster are compared with what
the player knows. Three of those days are also read back from a 16-color terminal. Recorded seasons
check that a change leaves the rest alone: forty with no call and each bolt steered to the nearest
hole, and fifty without b. Indexes and sums are checked as the game runs.
