# Reviews

## 2027-01-09, after "Show where b will take me"
**No bug found.**

### What was tried
- The ticket's eight cases, typed into the built program on a real terminal. All hold.
- 150 whole seasons on the screen (110,000 screens), with the clock and without, by bots with one key
  in eight replaced at random. At each, a separate model worked out b's hole from the alarm that's
  named beside the strip. The "Bolt:" line, any mark and each bolt's move agreed with it, and no text
  was cut off.
- Refused keys, the help and the quit question in the middle of a bolt, and Space held into an alarm.
- In a running dig: a held d, Ctrl-Z and `fg`, a stop of 3 s, and sizes from 1 by 1 to 300 by 90.
- Pasted text, mouse reports, Alt and Shift keys, Ctrl-C, a hang-up, no terminal, bad seeds, and the
  season after number 4294967295.

### For the owner to decide
1. **Nearly half of all digging has no `[]`.** This is the open question in NOTES.md. In the seasons
   above, b's hole was drawn as `()` on 12,320 of 27,345 digging beats. With `--seed 2 --turns`, close
   the help and press l×3 j. The mark is there, and the first d takes it away. After d×6 more, at 169,
   "ALARM! Eagle, south-west!" turns "Bolt: 4 steps west" into "Bolt: 6 steps east", and no hole is
   marked. b's hole is 4 east and 2 south. So you choose between running and finishing without the
   mark, which the ticket leaves out only in a hole and once the day is over. b and the line are right.
2. **A guard that's hiding can be "too hungry to watch", and then go on watch.** With
   `--seed 231 --turns`, close the help and press l×3 d×6 g h×4 d×2 h k d×15 l×3 k×5 d×9 b c. At 128
   the log says "Kito is too hungry to watch." After b×7, at 121, "Kito is on watch." That follows
   README.md, since a belly under 60 will do only for one that's on watch at that moment. But the
   reason misleads, and the call costs a beat. The favor is kept.

## 2027-01-09, a second look: companions, favors, nights and terminals
**One bug found.**

### Bug: a companion gets stuck pacing between two spots, and goes hungry beside food
Each input is for the built program with `--turns`, after closing the help. If an alarm stops a key,
let go of it and press it again.

- **Input:** `--seed 90`, Space×56. Watch Z, 7 spots east of the burrow.
- **Right answer:** Zuri is hungry and nothing threatens her, so she digs for something, or goes
  somewhere else. SPEC.md has companions choose their jobs from their hunger, and README.md has them
  dig deep and fill up while someone is on watch. No written rule forbids pacing in so many words,
  but no owner would want it: feeding the band is how the player gets her next sentry.
- **What it did:** from 166 to 124, Zuri steps east, west, east, west on every beat, and never digs.
  Her belly falls from 46 to 32, with a beetle one step south of her all the while. She goes for it
  at 123, only once Bibi has quit the watch.

It also happens on your own shift, while the strip says "You peep, and the others dig deep."
- `--seed 100`, l×2 k l k l k l k w×171. Moss paces from 146 until dusk, and blinks on and off the
  map at each beat. Its belly falls from 77 to 29, with a beetle and a grub each one step away.
- `--seed 78`, k×3 d×6 e l×3 d×15 k×3 h k d×6 e, then "h j" five times, then d×5 b×6 h×2 k h k d×14
  h k h b×9 h w×54. Moss paces from 87 to 34, and its belly falls from 21 to 4.

It's common. In 600 seasons by bots, a companion paced for 10 beats or more 1,470 times, and for 30
or more in 143 of the seasons. Nearly always it was at the edge of a sentry's earshot, but in
`--seed 78` Moss is well inside it, so try that one too.

### What was tried
- 600 seasons (513,000 beats) in a scratch copy that prints the true world, played by bots, half of
  them with stray calls and gifts. These rules, which README.md says are only tested, held at every
  beat: how favors are earned, that a minding doesn't end too soon, and that a strike takes one heart.
  Guards and minders kept on toward their mounds, and those in hiding toward their holes.
- 120 of those seasons (104,000 screens), typed into the built program on a terminal. Bellies, hearts,
  the need, favors, the minder's count, screams, each night's box, all three endings, the score and
  the next season agreed with the true world. The map and the roster stayed still in every dig.
- 1,000 first days of only waiting in the burrow, or only keeping watch on one mound.
- A running dig under a flood of mouse reports, Ctrl-L, Tab, Enter or a refused key. It kept its pace.
- Stray keys, a refused quit and Enter three times at dusk.
- Seven kinds of `TERM`, `NO_COLOR` and `LANG=C`.

### For the owner to decide
1. **On a 16-color terminal, the sand is bright red, and mounds are red on it.** Run with `TERM=xterm`,
   `screen` or `linux`. Mounds are bold red on bright red, and the cover's dots are bold green on
   bright green. A terminal that shows bold as bright would hide both. I read the color codes, and had
   no such terminal to look at. README.md asks only for 80 by 24. With `NO_COLOR=1` all is readable.
2. **A favor can be spent on a minder that never gets to watch.** That was so for 103 of 2,999
   mindings, and dusk cut 95 of those short. With `--seed 253`, press h×2 d×2 c j c d j d×15 l×2 j×4
   d×15 l×4 d×2 k b×4 c h w×15 c w×38 b×3 c b×5 h w×27 b×9 h w×19, and then c w at 2. Kito's favor,
   which would have kept overnight, is gone at dawn. That follows NOTES.md, but the bots call without
   looking at the time, and so might a player.
3. **The last night can take a heart without a word.** On nights 1 to 4, a box says how short your
   supper was. On night 5, "Rain!" says nothing of it, and the score is just 20 lower. That was so in
   180 of the bots' 324 wins.
