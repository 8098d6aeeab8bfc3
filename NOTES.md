# Notes

## Open questions
None.

## Rules that must always hold
1. While I dig, my map shows me nothing new, and I'm told of nothing that I'd have to see.
2. Each morsel feeds exactly one animal, and nothing else fills a belly.
3. A sentry warns only of predators in its view, and never keeps quiet about a hunter that it sees.
   It stands on a mound and has that mound's blind sides, and the green ground is just its view.
4. A companion picks its job from its own hunger and the calls that it can hear. It takes the watch
   only when well fed, and gives it up when hungry.
5. The peeping never lies: unless an alarm drowns it out, I hear it just when someone else is on
   watch within earshot.
6. Nobody is caught in a bolt hole.
7. Hearts never come back.
8. No key that I was already holding leaves me out in the open past the start of an alarm, except b.
9. If nobody was digging a morsel when I stepped onto it, nobody else gets it while I stay there.

## Other rules
- You must eat enough for each night of a five-day dry season, and you win if you live to see the
  rain.
- Time waits for a key. The clock runs only in a dig, a shift or a bolt. While a dig or a shift is
  running by itself, its own key does nothing.
- A day has 180 beats, on fresh ground. A belly burns 1 in every 3 beats, and has no upper limit.
- A night costs you 50 on the first day, rising by 10 to 90, and costs a companion 35. What's left
  is kept. Only you lose a heart by going short.
- The number beside your belly is what it needs now to last the rest of the day and the night.
- Lifting your head lets 4 scoops of sand slip back. Anyone may finish a hole that's been left.
- A companion never begins to dig on the spot where you stand, whether your head is up or down. One
  that was already digging there may go on, until it lifts its head. Companions share holes among
  themselves. In any shared hole, the last scoop gets the morsel.
- You can't dig while you carry a scorpion. One that's still carried at dusk is eaten then. One in
  a killed meerkat's mouth goes with it to the predator, and feeds no meerkat.
- A gift reaches 2 steps, even behind thorns. It goes to the nearest companion, and of those to the
  fullest.
- A companion guards from a belly of 60 until 45, peeps raggedly from 48, and stops digging at 80.
  It gives way to any other sentry that it hears, including you.
- Without peeping, a companion digs only what's within 6 scoops, unless its belly is down to 12.
- Calls carry 14 spots, and a scream carries everywhere. With your head up, you know where each
  companion in earshot is, and how full. Food and predators have to be seen.
- A meerkat on the ground with its head up barks too, but it sees only 4 spots, where a sentry
  sees 11.
- A scream is a call, so it names the species even to a digger, as a bark does. It puts nothing on
  her map.
- Of several sentries, you hear the nearest. Of several alarms, you hear the one about the predator
  that's nearest to you, and its direction is from you, not from the caller.
- If a companion gets a morsel on a beat when you dig for it too, one line says so: "Kito gets the
  scorpion first." Of what else companions dig up, you're told only of a grub, and only if you see
  it eaten.
- A blind side is a quarter of the compass, with both its diagonals. Each mound has a hole beside
  it.
- Companions hide for 5 beats after the last alarm that they hear. A sentry then returns to its
  post.
- A new guard heads for the mound with the fewest steps from it and from you, added together. It
  takes any other that it crosses, or whose hole it's in.
- Predators come more often each day, and much sooner while anyone digs for a grub with no peeping
  in earshot. They prefer diggers. One that's called out makes a 4-beat rush, and each strikes once
  at most before it leaves.
- A companion has three hearts too, and is gone for good without them.
- A key that's refused takes no time. The clock stands still under the help, under a question, and
  while the terminal is too small.
- An alarm starts on a beat when you hear one, and heard none on the beat before. The key whose beat
  that was is ignored until it has been let go for 0.7 s, with the clock or without. So is a key
  that was being held and refused while the clock played that beat, even e or g.
- An arrow and its letter count as one key. A key for any other action works at once, but pressing
  it doesn't count as letting go, and nor does a pause. b is never ignored, nor is Space in a hole.
- An ignored key takes no time. Until it's let go, or another is pressed, a line under the log says
  to let go of it.
- q asks first, in a terminal of any size, unless no beat has been played or the season is over.
  If the terminal is too small, n or Escape goes back to the pause, and leaves the help open if it
  was.
- The score is 20 for each heart left in the band, plus what's left in your belly.
- Nothing is saved. A new season after an ending has the next number.
