// The clock, which runs a dig, a shift or a bolt by itself.
import ./bots
import ./land { Spot }
import ./seat { Seat, expect_all }

// Takes up that game, with no clock and the help closed.
pub fn resume(take game: Game) -> App { App { game, has_clock: false, overlay: none } }

// Presses a key a second after the last one.
fn App.tap(edit self, action: Action) { @press(action, (@held_keys.last()?.at else 0s) + 1s) }

fn App.walk_to(edit self, goal: Spot) {
  while @game.player().at != goal { @tap(bots.step_toward(@game, goal)) }
}

// Starts to dig the first grub that can be seen from the burrow, once a sentry is up. An unguarded
// dig would be cut short by an alarm.
fn digging_for_grub(has_clock: Bool) -> App {
  var app = App.new(1, has_clock)
  grub = app.game.chart.morsels.first_where(morsel => morsel.kind is :grub) else panic("no grub")
  app.walk_to(grub.at)
  while app.game.last_sound() is :silence { app.tap(:look) }
  app.tap(:dig)
  app
}

test "a dig runs by itself until the grub comes up" {
  var app = digging_for_grub(has_clock: true)
  start = app.game.beat()
  for _ in 0..30 { app.tick() }
  expect app.routine is none and app.game.beat() == start + 14 and app.game.belly() > 50
}

test "neither a held d nor a refused key disturbs a dig, but looking up ends it" {
  var app = digging_for_grub(has_clock: true)
  start = app.game.beat()
  app.tap(each(:dig, :eat, :watch))
  expect app.routine == :dig and app.game.beat() == start
  app.tap(:look)
  expect app.routine is none
}

test "with no clock, each scoop takes a key" {
  var app = digging_for_grub(has_clock: false)
  start = app.game.beat()
  app.tick()
  app.tap(:dig)
  expect app.game.beat() == start + 1 and app.routine is none
}

test "a shift stops at an alarm, and a bolt at the hole" {
  var app = App.new(1, has_clock: true)
  app.walk_to(app.game.land().mounds[0].at)
  app.tap(:watch)
  while app.routine is not none { app.tick() }
  expect app.game.last_sound() is :bark(_)

  app.tap(:bolt)
  while app.routine is not none { app.tick() }
  expect app.game.land().holes.has(app.game.player().at)
}

test "an alarm stops a dig, and silence doesn't" {
  var app = App.new(1, has_clock: true), silent_beats = 0, stops = 0
  while app.game.phase is not :over(_) {
    action = bots.next_action(:reckless, app.game)
    if action is :dig and app.routine == :dig { app.tick() } else { app.tap(action) }
    if app.game.phase is :day and app.game.player().posture is :digging {
      hears_bark = app.game.last_sound() is :bark(_)
      expect app.routine == if hears_bark { none } else { :dig }
      if hears_bark { stops += 1 }
      if app.game.last_sound() is :silence { silent_beats += 1 }
    }

    app.wake()
  }

  expect stops > 0 and silent_beats > 0
}

// A bot plays a day. A held b is left out, since hurrying to a hole does no harm.
test "a dig or a shift that's running by itself keeps the clock's pace, though its key repeats" (
  seed: u32,
  manner: bots.Manner,
) {
  var app = App.new(seed, has_clock: true)
  while app.game.phase is :day {
    action = bots.next_action(manner, app.game)
    if app.routine != action or action is :bolt {
      app.tap(action)
      continue
    }

    beat = app.game.beat()
    app.tap(action)
    expect app.game.beat() == beat and app.routine == action
    app.tick()
    expect app.game.beat() == beat + 1
  }
}

test "holding w doesn't race a shift" {
  var tapped = Seat.new(), held = Seat.new()
  _ = tapped.type("\rlllljljw")
  _ = held.type("\rlllljljw")
  expect held.hold("w", 2s) == tapped.hold("", 2s)
  expect held.app.game.beat() == 12
}

test "with no clock, each w plays a beat" {
  var seat = Seat.new(has_clock: false)
  expect_all(seat.type("\rlllljljwww"), ["Dusk in 170", "You're on watch"])
}

test "the clock runs during a shift, but not under the help, a question or a small screen" {
  var seat = Seat.new()
  mound = seat.app.game.land().mounds[0].at
  _ = seat.type("\r" + "h".repeat(13 - mound.x) + "k".repeat(8 - mound.y))
  expect seat.wait(3) == 0
  expect seat.type("w").contains("You peep") and seat.wait(3) == 3

  expect seat.type("?").contains("Press Enter") and seat.wait(3) == 0
  expect seat.type("\rq").contains("Leave the band?") and seat.wait(3) == 0
  seat.session.resize((79, 24))
  expect seat.type("").contains("Paused") and seat.wait(3) == 0
  seat.session.resize((80, 24))
  expect seat.type("").contains("Leave the band?")
  expect seat.type("n").contains("You peep") and seat.wait(3) == 3
}
