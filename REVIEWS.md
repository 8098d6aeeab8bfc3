# Reviews

## 2027-01-09, after "Show where b will take me"
**No bug found.**

### What was tried
- The ticket's eight cases, typed into the built program on a real terminal. All hold.
- 150 whole seasons on the screen (110,000 screens), with the clock and without, by bots with one key
  in eight replaced at random. At each, a separate model worked out b's hole from the alarm that's
  named beside the strip. The "Bolt:" line, any mark and each bolt's move agreed with it, and no text
  was cut off.
- Refused keys, the help and the quit question in the middle of a bolt, and Space held into an alarm.
- In a running dig: a held d, Ctrl-Z and `fg`, a stop of 3 s, and sizes from 1 by 1 to 300 by 90.
- Pasted text, mouse reports, Alt and Shift keys, Ctrl-C, a hang-up, no terminal, bad seeds, and the
  season after number 4294967295.

### For the owner to decide
1. **Nearly half of all digging has no `[]`.** This is the open question in NOTES.md. In the seasons
   above, b's hole was drawn as `()` on 12,320 of 27,345 digging beats. With `--seed 2 --turns`, close
   the help and press l×3 j. The mark is there, and the first d takes it away. After d×6 more, at 169,
   "ALARM! Eagle, south-west!" turns "Bolt: 4 steps west" into "Bolt: 6 steps east", and no hole is
   marked. b's hole is 4 east and 2 south. So you choose between running and finishing without the
   mark, which the ticket leaves out only in a hole and once the day is over. b and the line are right.
2. **A guard that's hiding can be "too hungry to watch", and then go on watch.** With
   `--seed 231 --turns`, close the help and press l×3 d×6 g h×4 d×2 h k d×15 l×3 k×5 d×9 b c. At 128
   the log says "Kito is too hungry to watch." After b×7, at 121, "Kito is on watch." That follows
   README.md, since a belly under 60 will do only for one that's on watch at that moment. But the
   reason misleads, and the call costs a beat. The favor is kept.
