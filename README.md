# Whose Turn to Watch
This is a terminal game about a meerkat who can't see the sky while she digs. It's about trust: the
best food takes a long dig, and you're safe only while someone else is willing to keep watch.

The rain is five days off, and you win if you live to see it. Fill your belly by each dusk, and
don't get caught: a hungry night or a predator's strike costs one of your three hearts.

The best grubs lie deep, and your map freezes while you dig, so listen for the peeping that means
someone is on watch. Companions stand guard only when they're well fed, and thorns blind each mound
on a side or two. To buy the safety for a long dig, give a scorpion to a companion who is nearly
full, or take a shift so that the others dare to dig deep and fill up. Either can earn you a favor.
The others count on a sentry only as far as its peeping carries, so beyond that only a starving one
digs deep.

## Building and playing
You need the Stet toolchain, and a terminal of at least 80 by 24. Sixteen colors will do, or none.

    stet build
    tmp/main              # a new season
    tmp/main --seed 1     # the season that has that number
    tmp/main --turns      # no clock: every beat waits for a key

The game opens at its help, which Enter closes. Time passes in beats, and waits for a key. The clock
runs by itself only while you dig, keep watch or bolt.

| Key | What it does |
|-|-|
| Arrows, or h j k l | Walk |
| d | Dig for a beetle `•`, a scorpion `§` or a grub `∞`, until it comes up |
| Space | Look up, or wait a beat |
| b | Bolt for a hole `()`: the one that's marked `[]` |
| w | Keep watch on a mound `/\`, until you do something else |
| e, g | Eat the scorpion that you carry, or give it away |
| c | Call a companion that owes you a favor, to mind your dig |
| ?, q | Help, quit. Tab turns the help's page |

### A first dig
Run `tmp/main --seed 191 --turns`, and press Enter to close the help.

1. Press k to walk north, and then d six times. The log says "You have a scorpion!"
2. Press g to give it away. The log says "Kito owes you a favor."
3. Press h to step onto a grub, and c to call in the favor. The log says "Kito will mind you."
4. Press d fifteen times. The map freezes while your head is down, but you still hear the peeping.

The grub comes up, and you see this:

```text
Whose Turn to Watch      Day 1 of 5         Dusk in 155 ████████████████████░░░░
. . . . . . . . . . . . . . . .                        ♥♥♥ You
. . . . . . . . . . . . . . ().                        █████░░░░░ 58 of 102
. . . . . . . . . . . . . . . . .                 ()   Bolt: 2 steps south-east
. . . (). . . . . . . . . . . . .   %%
. . . . . . . . . . . . . . . . . ()/\
. . . . . . . . . . . . . . . . .
. . . . . .>K^(). . . Bv. . . . . .                    ♥♥♥ Bibi digging
. . . . .   %%  . . . . @ . . . .                      ████████░░ 67 well fed
. . . .           . . . . []. . .                      ♥♥♥ Kito on watch
. . .               . . . . . Zv.                      ███████░░░ 62 well fed
. .         %%        . . . . . .     %%               ♥♥♥ Moss digging
.         %%/\          . . Mv.       /\               ████░░░░░░ 36 hungry
            ()            • . .       ()               ♥♥♥ Zuri digging
  ()                      ().                          ███░░░░░░░ 26 hungry
                                                       Kito minds you: 25 beats
                                                ()

You hear      _________♪♪♪♪♪♪♪♪♪♪♪♪♪♪♪♪ peep, peep, peep: Kito is on watch.
Kito owes you a favor.
Kito will mind you.
Bibi is peeping.
You eat a grub: +36.
arrows walk|d dig|space look|b bolt|w watch|e eat|g give|c call|? help|q quit
```

You're the `@`, and the letters are your companions. Kito is on watch (`K^`) on the mound that's
marked `>`, and the others are digging (`v`). The dotted ground, which is green on your screen, is
the cover: it's what the sentry can see. The thorns `%%` south of Kito's mound blind it on that
side.

The roster is on the right. Its "58 of 102" says that you have 58 in your belly, and would need 102
now to last the rest of the day and the night. The strip under the map is what you've heard, with a
mark for each beat: `♪` for peeping, `~` when the sentry is about to quit, `_` for silence, `?` for
a soft call and `!` for a bark. Under that is the log.

## Alarms
A meerkat that sees a hunter raises an alarm. That's usually a bark, which the screen announces with
"ALARM!", but it can be a soft call, as "Favors" explains. An alarm of either kind stops the clock.
Silence doesn't.

An alarm also stops the key that you're holding, until you've let go of it for 0.7 s. Other keys
work at once, and b always does, as does Space in a hole. A terminal can't tell quick taps from a
held key, so taps that are less than 0.7 s apart are ignored too.

## Bolting
b runs for the nearest hole, unless you hear an alarm, and that hole is more than 2 steps away and
lies toward it. Then b turns away to the nearest hole that doesn't, if that's at most 2 steps
farther. A hole lies toward an alarm if the walk there has more steps in the direction that's named
beside the strip than against it.

When b turns away, a tie goes to the northernmost hole, then the westernmost. Otherwise a tie for
the nearest goes to the burrow in the middle, then to a hole beside a mound, and then to one of the
rest, so it isn't always the northern one.

Once you've bolted, b keeps to that hole whatever you hear, until you end a beat in any hole, or
spend one on something else.

The map marks b's hole `[]`, unless someone is in it, and the roster gives the way there, as in
"Bolt: 5 steps north-west". Neither is shown while you're in a hole, or once the day is over. Your
map can't change during a dig, so there's no mark while you dig on a spot where an alarm could move
it. The roster's line always follows what you hear.

## Favors
A companion owes you a favor once you give it a scorpion, or once it eats a grub while you're on
watch in its earshot. It owes one at most, and keeps it overnight. The roster puts a `*` after its
name.

Stand where you mean to dig, and press c, which takes a beat and lifts your head. Of those in
earshot that owe you, the fullest answers that's well fed (60), or a guard and not hungry (above
45). A guard may be on watch, on its way to a mound or hiding. Its favor is then spent. If nobody
answers, the log says why, and you keep your favors.

Nobody answers if it's too near dusk: that is, if the one that would has at least as many steps to
its post as there are beats left after the call's own. A minder that's delayed by hiding may still
come too late, and that favor stays spent.

Your minder goes to the nearest mound that sees the spot where you called, which the map marks
`>/\`. It gives way to no sentry, not even you. It minds you for 40 beats, which the roster counts
down, and is then an ordinary guard. Hunger, death or dusk ends that sooner. Like the rest, that
mark and the count freeze while you dig.

A bark sets off a hunter's rush. So on watch at its post, a minder calls softly about one that's
still stalking, and stays up while the others hide. You hear "Hush! Eagle, west, 14 steps", measured
from you afresh at each beat, even in a dig, and can choose between running and finishing. A
stalking jackal takes 1 step a beat, and an eagle 2. A soft call puts nothing on your map. It stops
the clock and a held key as a bark does, and a bark that follows it stops them again.

The minder barks after all if the hunter is within 4 spots of it or of you, or if you're in a bolt
hole. Everyone else still barks at what they see, and a bark drowns a soft call.

## What is proved
`stet prove` shows that everything in this section holds in every season, whatever you do. The
proofs are about what happens in the game and what it lets you know, and not about how that's drawn.
They don't show that the program can never crash.

**What you know**
- While you dig, your map learns nothing new about food, companions or predators, and a beat's news
  says nothing of what a companion digs up or eats.
- When your map is updated with your head up, it gains just the food and predators that you can see,
  and loses any food that you can see has gone. It learns where a companion is only if that one is
  in earshot or dead.
- Ground counts as cover just where the sentry on your map would see a predator. By day, with your
  head up, your map has a sentry just when someone else is on watch in earshot, and it's a real one.
- Digging or not, you hear peeping only if someone else is on watch in earshot, and silence only if
  nobody is. By day, the peeping is ragged just when that sentry's belly is down to 48.
- By day, you hear a bark just when someone in earshot barks. It gives the species of a hunter that
  the caller sees, and its direction from you.
- By day, you hear a soft call just when one is in earshot and no bark is. It gives the true
  species, direction and steps of the nearest hunter that's being called.

**Food**
- A morsel has one eater at most, and what's eaten stays eaten.
- A belly gains just the morsels that it ate, burns 1 in every 3 beats, pays for the night, and
  starts the next day with what was left.
- No companion digs where you stand, or gets what's buried there, unless it was already digging
  there.
- A scorpion that you give feeds the nearest companion within two steps, and of those the fullest.

**Keeping watch**
- Whoever is on watch stands on a mound, and has that mound's blind sides.
- A meerkat raises an alarm about every hunter that it can see, and about no other. It sees nothing
  while it digs, out of its range or on a blind side.
- At each of its turns, a companion becomes a guard just when it's well fed and hears no peeping. It
  gives up just when it's hungry or hears another sentry. A minder pays no heed to peeping.
- Even after a call, no new guard is less than well fed, and no hungry companion stays on watch.
- While it forages, a well-fed companion takes no step out of earshot of the peeping.

**Favors**
- A minding begins only when you call, and uses up that minder's favor. A living companion's favor
  is spent in no other way, so it outlasts an unanswered call and the night.
- A minder is found just when you have none, a mound sees you, and a companion in earshot owes you
  and is fed enough. It's the fullest of those, and its post is the nearest mound to it that sees
  you.
- That companion answers just if it has fewer steps to go than the day has beats left.
- A guard that isn't hungry is never called too hungry to watch.
- A minding keeps its minder and its post, and lasts 40 beats at most. The night ends it, and so
  does the minder's hunger.
- An alarm is soft just when your minder raises it on watch at its post, the hunter is stalking more
  than 4 spots from you both, and you're not in a hole. It sets off no rush, and doesn't frighten
  the minder.

**Staying alive**
- Nobody who ends a beat in a bolt hole is hurt during that beat, except by a hungry night.
- By day and in the open, b always has a hole, at most 2 steps farther than the nearest. Each beat
  of a bolt takes you 2 steps nearer to that hole, or into it, and doesn't change the hole.
- For any direction of alarm, b turns away just when "Bolting" says, and to the hole that it says.
- The hole that's chosen for the mark is b's, and one is always chosen unless you're digging.
- Hearts never come back within a season, and a meerkat is gone just when it has none. A night takes
  one only from you, and only if you go short.

## What is only tested
These rules aren't proved. `stet test --scripts` checks them on examples and on random play.

- **The screen and the keys.** The tests cover all that's drawn, the words in the log, the keys,
  held keys and the clock. They check that the mark `[]` stays still in a dig, which digs have one,
  and that nothing else gets into a digger's log.
- **Your map.** It's updated at every beat with your head up, places every companion in earshot, and
  remembers food that's out of sight.
- **Food.** The last scoop wins a shared dig, you're told when you lose one, and a companion that
  finds you on its morsel goes elsewhere. A gift isn't wrongly refused.
- **Companions.** A guard reaches a mound, and hides at an alarm. A forager digs only what it dares
  to, and never paces, walks a loop or idles beside food that it would dig.
- **Predators.** The tests cover how they come and move, and which of several barks you hear. A bark
  sets off a rush, and nothing else does. Each strike takes exactly one heart. Thorns grow on just
  a mound's blind sides.
- **Favors.** The tests cover how they're earned, who or which mound wins a tie, and the reason
  that's given when no minder is found. Pressing c makes the call, after that beat's burn. A minder
  gets to its post, and a minding doesn't end too soon.
- **Bolting.** b goes by the alarm that you hear. A beat spent on something else ends a bolt, and a
  refused key doesn't. The tests also cover which of two nearest holes b takes when it doesn't turn
  away.
- **The season.** The tests cover the score and the three endings. They also check that helping with
  the watch wins more often than reckless, timid or selfish play.

Bots play whole seasons to check the rules and the log at every beat. They also play whole days on
the screen, which is compared with what the player knows, and three of those are read back from a
16-color terminal. Ninety recorded seasons check that a change leaves the play alone. Indexes and
sums are checked as the game runs.
