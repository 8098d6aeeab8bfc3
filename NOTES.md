# Notes

## Rules that must always hold
1. While I dig, my map shows me nothing new, and I'm told of nothing that I'd have to see.
2. Each morsel feeds exactly one animal, and nothing else fills a belly.
3. A sentry, even a minder, calls every hunter in its view, softly or aloud, and no other. It stands
   on a mound and has that mound's blind sides, and the cover on my map is just its view.
4. A companion picks its job from its own hunger and the calls that it can hear. It takes the watch
   only when well fed, and gives it up when hungry, even if I call it. A guard that isn't hungry is
   never called too hungry to watch.
5. The peeping never lies: unless an alarm drowns it out, I hear it just when someone else is on
   watch within earshot.
6. Nobody is caught in a bolt hole.
7. Hearts never come back.
8. No key that I was already holding leaves me out in the open past the start of an alarm, except b.
9. If nobody was digging a morsel when I stepped onto it, nobody else gets it while I stay there.
10. A favor buys one minding, from the companion that owed it. A call spends none if it's
    unanswered, or too near dusk for the minder to walk to its post.
11. b never runs for a hole that's more than 2 steps farther than the nearest, and a hole that's
    marked is the one that it runs for.
12. While I stay on one spot, and neither begin nor end a shift, no companion paces between two
    spots for 10 beats. Nor does it walk a longer loop, or stand idle beside food that it would dig.

## Other rules
These are the ones that neither SPEC.md nor README.md gives.

### Days and nights
- A day has 180 beats, on fresh ground. A belly burns 1 in every 3 beats, and has no upper limit.
- A night costs you 50 on the first day, rising by 10 to 90, and costs a companion 35. What's left
  is kept. Only you lose a heart by going short, and the night's box says so, even if rain follows.
- A companion has three hearts too, and is gone for good without them.
- The score is 20 for each heart left in the band, plus what's left in your belly.
- Nothing is saved. A new season after an ending has the next number, and 0 follows 4294967295.

### Food
- Lifting your head lets 4 scoops of sand slip back. Anyone may finish a hole that's been left.
- A companion that was digging on a spot before you came may go on, until it lifts its head.
  Companions share holes among themselves. In any shared hole, the last scoop gets the morsel.
- You can't dig while you carry a scorpion. One that's still carried at dusk is eaten then. One in
  a killed meerkat's mouth goes with it to the predator, and feeds no meerkat.
- A gift reaches 2 steps, even behind thorns. It goes to the nearest companion, and of those to the
  fullest.

### Companions
- A companion guards from a belly of 60 until 45, peeps raggedly from 48, and stops digging at 80.
  Unless it's minding you, it gives way to any other sentry that it hears, including you.
- An ordinary new guard heads for the mound with the fewest steps from it and from you, added
  together. It takes any other that it crosses, or whose hole it's in.
- Without peeping, a companion digs only what's within 6 scoops, unless its belly is down to 12.
- A forager goes only where it won't change its mind. It counts on peeping at a spot just if that's
  in earshot of a sentry that it hears now, and it stays in earshot on the way. So a well-fed one
  doesn't leave the peeping, for food or to follow you, and waits at the edge.
- A companion doesn't make for a morsel where you stand, or where another stands that would dig it.
- Companions hide for 5 beats after the last alarm that they hear. A sentry then returns to its
  post.

### Predators, sight and sound
- Predators come more often each day, and much sooner while anyone digs for a grub with no peeping
  in earshot. They prefer diggers. One that's barked at makes a 4-beat rush, and each strikes once
  at most before it leaves.
- A sentry sees 11 spots. A meerkat on the ground with its head up sees 4, and barks too.
- A blind side is a quarter of the compass, with both its diagonals. Each mound has a hole beside
  it.
- Calls carry 14 spots. With your head up, you know where each companion in earshot is, and how
  full. Food and predators have to be seen.
- A scream carries everywhere, and names the species even to a digger. It puts nothing on her map.
- Of several sentries, you hear the nearest. Of several barks, or several soft calls, you hear the
  one about the predator that's fewest steps from you. Its direction is from you, not the caller.
- Whether a call is soft doesn't depend on whether you can hear it. One that's made on a minding's
  last beat sets off no rush either.

### Bolting
- No hole lies toward an alarm that's "right here".
- A refused or ignored key, a strike or running across a hole doesn't end a bolt.

### Calls and minders
- For c, bellies count after that beat's burn, and a tie goes to the first in the roster.
- You have one minder at a time. If nobody answers c, the log gives the first reason that applies:
  you have a minder already, no mound can see your spot, nobody in earshot owes you, the fullest
  that does is too hungry, or it's too near dusk for the one that would answer. No other answers in
  its place, even one that's nearer to a mound.
- Of the mounds that would do, a minder's post has the fewest steps from the minder. Ties go to the
  northernmost, then the westernmost. It passes or leaves any other mound, and the post doesn't
  follow you. A minder that's hiding goes there afterward.
- A minding's 40 beats count the call's own, so the roster counts from 40 down to 1. One that ends
  early gives no favor back. On the beat when it runs out or the minder turns hungry, c can already
  call the next.
- A minder can come to owe a new favor. A gift on the very beat that it would turn hungry keeps it
  minding.

### Keys and the clock
- A key that's refused or ignored takes no time. While a dig or a shift is running by itself, its
  own key does nothing.
- The clock stands still under the help, under a question, and while the terminal is too small.
- An alarm starts on a beat when you hear one and heard none on the beat before, or when a bark
  follows a soft call. It stops the key whose beat that was, with the clock or without. It also
  stops a key that was being held and refused while the clock played that beat, even e or g.
- An arrow and its letter count as one key. Neither pressing another key nor a pause counts as
  letting go. A held c is stopped even in a hole.
- q asks first, in a terminal of any size, unless no beat has been played or the season is over.
  If the terminal is too small, n or Escape goes back to the pause, and leaves the help open if it
  was.
- The help opens at its first page, and the same keys close either page.

### The screen
- If a companion gets a morsel on a beat when you dig for it too, one line says so: "Kito gets the
  scorpion first." Of what else companions dig up, you're told only of a grub, and only if you see
  it eaten. You're told of a favor that it earns you even if you don't.
- The log has a line when you begin to hear a soft call, even if a bark had been drowning it, and
  none when it ends.
- Until an ignored key is let go, or another is pressed, a line under the log says to let go of it.
- With your head up, the roster's favors, its minder and the map's post are up to date, even for a
  companion that's out of earshot.
- Any animal that's drawn on b's hole hides the mark `[]`, and a post's `>` can hide its right half.
- On a 16-color terminal, nothing on the map has its background's color, or that color's bright or
  dark twin. Sand is yellow there, cover green and a dig gray.
