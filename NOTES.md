# Notes

## Rules that must always hold
1. While I dig, my map shows me nothing new, and I'm told of nothing that I'd have to see.
2. Each morsel feeds exactly one animal, and nothing else fills a belly.
3. A sentry warns only of predators in its view, and never keeps quiet about a hunter that it sees.
   It stands on a mound and has that mound's blind sides, and the green ground is just its view.
4. A companion picks its job from its own hunger and the calls that it can hear. It takes the watch
   only when well fed, and gives it up when hungry.
5. The peeping never lies: unless a bark or a soft call drowns it out, I hear it just when someone
   else is on watch within earshot.
6. Nobody is caught in a bolt hole.
7. Hearts never come back.
8. No key that I was already holding leaves me out in the open past the start of an alarm, except b.
9. If nobody was digging a morsel when I stepped onto it, nobody else gets it while I stay there.
10. A favor buys one minding, from the companion that owed it. An unanswered call spends none.
11. A minder calls every hunter in its view, softly or aloud, and no other.
12. No call puts or keeps a hungry companion on watch.
13. A hole that's marked is the one that b runs for.
14. b never runs for a hole that's more than 2 steps farther than the nearest.
15. A companion that's a guard, and isn't hungry, is never called too hungry to watch.
16. A call that's too near dusk for its minder to walk to its post spends no favor.
17. While I stay on one spot, and neither begin nor end a shift, no companion paces between two
    spots for 10 beats. Nor does it walk a longer loop, or stand idle beside food that it would dig.

## Other rules
- You must eat enough for each night of a five-day dry season, and you win if you live to see the
  rain.
- Time waits for a key. The clock runs only in a dig, a shift or a bolt. While a dig or a shift is
  running by itself, its own key does nothing.
- A day has 180 beats, on fresh ground. A belly burns 1 in every 3 beats, and has no upper limit.
- A night costs you 50 on the first day, rising by 10 to 90, and costs a companion 35. What's left
  is kept. Only you lose a heart by going short.
- A night that takes a heart says so in its box, even when the rain follows.
- The number beside your belly is what it needs now to last the rest of the day and the night.
- Lifting your head lets 4 scoops of sand slip back. Anyone may finish a hole that's been left.
- A companion never begins to dig on the spot where you stand, whether your head is up or down. One
  that was already digging there may go on, until it lifts its head. Companions share holes among
  themselves. In any shared hole, the last scoop gets the morsel.
- You can't dig while you carry a scorpion. One that's still carried at dusk is eaten then. One in
  a killed meerkat's mouth goes with it to the predator, and feeds no meerkat.
- A gift reaches 2 steps, even behind thorns. It goes to the nearest companion, and of those to the
  fullest.
- A companion guards from a belly of 60 until 45, peeps raggedly from 48, and stops digging at 80.
  Unless it's minding you, it gives way to any other sentry that it hears, including you.
- Without peeping, a companion digs only what's within 6 scoops, unless its belly is down to 12.
- A companion sets out only for food that it would still dig when it got there. It counts on peeping
  there just if that's in earshot of a sentry that it hears now, and it stays in earshot on the way.
- A well-fed companion that hears peeping doesn't walk out of earshot, for food or to follow you.
  With nothing to dig, it waits at the edge.
- A companion doesn't make for a morsel where you stand, or where another stands that would dig it.
- Calls carry 14 spots, and a scream carries everywhere. With your head up, you know where each
  companion in earshot is, and how full. Food and predators have to be seen.
- A meerkat on the ground with its head up barks too, but it sees only 4 spots, where a sentry
  sees 11.
- A scream is a call, so it names the species even to a digger, as a bark does. It puts nothing on
  her map.
- A bark drowns a soft call, and either drowns peeping. Of several sentries, you hear the nearest.
  Of several barks, or several soft calls, you hear the one about the predator that's fewest steps
  from you, and its direction is from you, not from the caller.
- If a companion gets a morsel on a beat when you dig for it too, one line says so: "Kito gets the
  scorpion first." Of what else companions dig up, you're told only of a grub, and only if you see
  it eaten. You're told of a favor that it earns you even if you don't.
- A blind side is a quarter of the compass, with both its diagonals. Each mound has a hole beside
  it.
- b runs for the nearest hole, unless you hear a bark or a soft call, and that hole is more than 2
  steps away and lies toward it. Then it runs for the nearest that doesn't, if that's at most 2
  steps farther. Ties among those go to the northernmost, then the westernmost.
- A hole lies toward an alarm if the walk there has more steps in the direction that's named beside
  the strip than against it. None lies toward "right here".
- Once you've bolted, b keeps to that hole until you end a beat in any hole, or spend one on
  something else. A refused or ignored key, a strike or running across a hole doesn't change it.
- The map marks b's hole `[]`, and the roster gives the way there, except in a hole or once the day
  is over. Whoever is drawn on that hole hides the mark, and a post's `>` can cover its right half.
- In a dig, the roster's way to b's hole follows what you hear. The mark is shown only on a spot
  where no alarm could move it.
- Companions hide for 5 beats after the last bark or soft call that they hear, but a minder doesn't
  hide from its own soft call. A sentry then returns to its post.
- An ordinary new guard heads for the mound with the fewest steps from it and from you, added
  together. It takes any other that it crosses, or whose hole it's in.
- c always takes a beat, and lifts your head as Space does. Bellies count after that beat's burn,
  and of equally full companions the first in the roster is named. One that's hiding can answer, and
  goes to its post afterward.
- You have one minder at a time. If nobody answers c, the log gives the first reason that applies:
  you have a minder already, no mound can see your spot, nobody in earshot owes you, the fullest
  that does is too hungry, or it's too near dusk for the one that would answer. No other answers in
  its place, even one that's nearer to a mound.
- A minder's post is the mound with the fewest steps from it, of those that see the spot where you
  called. Ties go to the northernmost, then the westernmost. It passes or leaves any other mound,
  and the post doesn't follow you.
- A minding lasts 40 beats, counting the call's, and the minder is then an ordinary guard. The
  roster counts from 40 down to 1. Hunger, death or dusk ends it sooner, and the favor stays spent.
  On the beat when it runs out or the minder turns hungry, c can already call the next.
- A minder can come to owe a new favor. A gift on the very beat that it would turn hungry keeps it
  minding.
- With your head up, the roster's favors, its minder and the map's post are up to date, even for a
  companion that's out of earshot.
- Whether a call is soft doesn't depend on whether you can hear it. One that's made on a minding's
  last beat sets off no rush either.
- The log has a line when you begin to hear a soft call, even if a bark had been drowning it, and
  none when it ends.
- Predators come more often each day, and much sooner while anyone digs for a grub with no peeping
  in earshot. They prefer diggers. One that's barked at makes a 4-beat rush, and each strikes once
  at most before it leaves.
- A companion has three hearts too, and is gone for good without them.
- A key that's refused takes no time. The clock stands still under the help, under a question, and
  while the terminal is too small.
- For the clock and for held keys, an alarm is a bark or a soft call. One starts on a beat when you
  hear either, and heard neither on the beat before, or when a bark follows a soft call. The key
  whose beat that was is ignored until it has been let go for 0.7 s, with the clock or without. So
  is a key that was being held and refused while the clock played that beat, even e or g.
- An arrow and its letter count as one key. A key for any other action works at once, but pressing
  it doesn't count as letting go, and nor does a pause. b is never ignored, nor is Space in a hole,
  though c is.
- An ignored key takes no time. Until it's let go, or another is pressed, a line under the log says
  to let go of it.
- q asks first, in a terminal of any size, unless no beat has been played or the season is over.
  If the terminal is too small, n or Escape goes back to the pause, and leaves the help open if it
  was.
- On a 16-color terminal, nothing on the map has its background's color, or that color's bright or
  dark twin. Sand is yellow there, cover green and a dig gray.
- The help opens at its first page, and the same keys close either page.
- The score is 20 for each heart left in the band, plus what's left in your belly.
- Nothing is saved. A new season after an ending has the next number.
