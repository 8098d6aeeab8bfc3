# Notes

## Open questions
- SPEC.md gives no goal and no ending. Here you must eat enough for each night of a five-day dry
  season, and you win if you live to see the rain.
- SPEC.md doesn't say whether time runs by itself. Here it waits for a key, except during a dig, a
  shift or a dash for a hole.

## Rules that must always hold
1. While I dig, my map shows me nothing new.
2. Each morsel feeds exactly one animal, and nothing else fills a belly.
3. A sentry warns only of predators in its view, and never keeps quiet about a hunter that it sees.
4. A companion picks its job from its own hunger and the calls that it can hear. It takes the watch
   only when well fed, and gives it up when hungry.
5. The peeping never lies: I hear it just when someone else is on watch within earshot.
6. Nobody is caught in a bolt hole.
