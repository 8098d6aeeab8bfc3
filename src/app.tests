import ./bots
import ./land { Side, Spot }

// Takes up that game, with no clock and the help closed.
pub fn resume(take game: Game) -> App { App { game, has_clock: false, overlay: none } }

// Presses a key a second after the last one.
fn App.tap(edit self, action: Action) { @press(action, (@held_keys.last()?.at else 0s) + 1s) }

fn App.walk_to(edit self, goal: Spot) {
  while @game.player().at != goal { @tap(bots.step_toward(@game, goal)) }
}

// Starts to dig the first grub that can be seen from the burrow, once a sentry is up. An unguarded
// dig would be cut short by an alarm.
fn digging_for_grub(has_clock: Bool) -> App {
  var app = App.new(1, has_clock)
  grub = app.game.chart.morsels.first_where(morsel => morsel.kind is :grub) else panic("no grub")
  app.walk_to(grub.at)
  while app.game.last_sound() is :silence { app.tap(:look) }
  app.tap(:dig)
  app
}

test "a dig runs by itself until the grub comes up" {
  var app = digging_for_grub(has_clock: true)
  start = app.game.beat()
  for _ in 0..30 { app.tick() }
  expect app.routine is none and app.game.beat() == start + 14 and app.game.belly() > 50
}

test "neither a held d nor a refused key disturbs a dig, but looking up ends it" {
  var app = digging_for_grub(has_clock: true)
  start = app.game.beat()
  app.tap(each(:dig, :eat, :watch))
  expect app.routine == :dig and app.game.beat() == start
  app.tap(:look)
  expect app.routine is none
}

test "with no clock, each scoop takes a key" {
  var app = digging_for_grub(has_clock: false)
  start = app.game.beat()
  app.tick()
  app.tap(:dig)
  expect app.game.beat() == start + 1 and app.routine is none
}

test "a shift stops at an alarm, and a bolt at the hole" {
  var app = App.new(1, has_clock: true)
  app.walk_to(app.game.land().mounds[0].at)
  app.tap(:watch)
  while app.routine is not none { app.tick() }
  expect app.game.last_sound() is :bark(_)

  app.tap(:bolt)
  while app.routine is not none { app.tick() }
  expect app.game.land().holes.has(app.game.player().at)
}

test "an alarm stops a dig, and silence doesn't" {
  var app = App.new(1, has_clock: true), silent_beats = 0, stops = 0
  while app.game.phase is not :over(_) {
    action = bots.next_action(:reckless, app.game)
    if action is :dig and app.routine == :dig { app.tick() } else { app.tap(action) }
    if app.game.phase is :day and app.game.player().posture is :digging {
      hears_bark = app.game.last_sound() is :bark(_)
      expect app.routine == if hears_bark { none } else { :dig }
      if hears_bark { stops += 1 }
      if app.game.last_sound() is :silence { silent_beats += 1 }
    }

    app.wake()
  }

  expect stops > 0 and silent_beats > 0
}

const every_action: List<Action> =
  Side.all.map(side => Action.walk(side)) + [:look, :dig, :eat, :give, :watch, :bolt, :call]

fn App.expect_works(edit self, key: Action, now: Duration) {
  var expected = copy @game
  expected.play(key)
  @press(key, now)
  expect @game.beat() == expected.beat() and @game.player() == expected.player()
}

// Only b, and Space in a hole, may go on.
fn App.expect_repeat_is_harmless(edit self, key: Action, now: Duration) {
  if key is :bolt or (key is :look and @game.land().holes.has(@game.player().at)) {
    return @expect_works(key, now)
  }

  beat = @game.beat()
  @press(key, now)
  expect @game.beat() == beat
}

// `key` was last pressed at `start`, and an alarm has just begun.
fn expect_alarm_stands(alarmed: App, key: Action, start: Duration) {
  var app = copy alarmed
  app.expect_repeat_is_harmless(key, start + 699ms)
  app.expect_repeat_is_harmless(key, start + 1398ms)
  if app.game.beat() == alarmed.game.beat() { app.expect_works(key, start + 2098ms) }

  // Any other key works at once, and that isn't the same as letting go.
  for other in every_action {
    if other == key { continue }
    app = alarmed
    app.expect_works(other, start + 10ms)
    app.expect_repeat_is_harmless(key, start + 30ms)
  }
}

// A bot plays a day. At each beat, every key is tried in its place, even one that's refused while
// the clock plays on. Returns how many times a bark followed a soft call.
fn try_held_keys(seed: u32, manner: bots.Manner, has_clock: Bool) -> Int {
  var app = App.new(seed, has_clock), now = 0s, second_alarms = 0
  while app.game.phase is :day {
    now += 1s
    for key in every_action {
      var trial = copy app
      trial.press(key, now)
      if trial.game.beat() == app.game.beat() { trial.tick() }
      if trial.game.phase is not :day {
        // An alarm doesn't outlast its day.
        trial.wake()
        trial.expect_works(key, now)
      } else if not app.game.last_sound().is_alarm() and trial.game.last_sound().is_alarm() {
        expect_alarm_stands(trial, key, now)
      } else if app.game.last_sound() is :soft_call(_) and trial.game.last_sound() is :bark(_) {
        expect_alarm_stands(trial, key, now)
        second_alarms += 1
      }
    }

    action = bots.next_action(manner, app.game)
    if app.routine == action { app.tick() } else { app.press(action, now) }
  }

  second_alarms
}

test "no key that's already held carries her past the start of an alarm" (
  seed: u32,
  manner: bots.Manner,
  has_clock: Bool,
) {
  set_time_limit(120s)
  _ = try_held_keys(seed, manner, has_clock)
}

test "nor past a soft call, or a bark that follows one" {
  set_time_limit(120s)
  has_clock = each(true, false)
  var second_alarms = 0
  for seed in bots.early_call_seeds { second_alarms += try_held_keys(seed, :calling, has_clock) }

  expect second_alarms > 0
}

// A bot plays a day. A held b is left out, since hurrying to a hole does no harm.
test "a dig or a shift that's running by itself keeps the clock's pace, though its key repeats" (
  seed: u32,
  manner: bots.Manner,
) {
  var app = App.new(seed, has_clock: true)
  while app.game.phase is :day {
    action = bots.next_action(manner, app.game)
    if app.routine != action or action is :bolt {
      app.tap(action)
      continue
    }

    beat = app.game.beat()
    app.tap(action)
    expect app.game.beat() == beat and app.routine == action
    app.tick()
    expect app.game.beat() == beat + 1
  }
}
