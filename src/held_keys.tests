// An alarm stops a key that's being held, until it has been let go.
import ./app { App }
import ./bots
import ./land { Side }
import ./seat { Seat, expect_all, key_for, minded_seat }
import ./world { Action }

const every_action: List<Action> =
  Side.all.map(side => Action.walk(side)) + [:look, :dig, :eat, :give, :watch, :bolt, :call]

fn App.expect_works(edit self, key: Action, now: Duration) {
  var expected = copy @game
  expected.play(key)
  @press(key, now)
  expect @game.beat() == expected.beat() and @game.player() == expected.player()
}

// Only b, and Space in a hole, may go on.
fn App.expect_repeat_is_harmless(edit self, key: Action, now: Duration) {
  if key is :bolt or (key is :look and @game.land().holes.has(@game.player().at)) {
    return @expect_works(key, now)
  }

  beat = @game.beat()
  @press(key, now)
  expect @game.beat() == beat
}

// `key` was last pressed at `start`, and an alarm has just begun.
fn expect_alarm_stands(alarmed: App, key: Action, start: Duration) {
  var app = copy alarmed
  app.expect_repeat_is_harmless(key, start + 699ms)
  app.expect_repeat_is_harmless(key, start + 1398ms)
  if app.game.beat() == alarmed.game.beat() { app.expect_works(key, start + 2098ms) }

  // Any other key works at once, and that isn't the same as letting go.
  for other in every_action {
    if other == key { continue }
    app = alarmed
    app.expect_works(other, start + 10ms)
    app.expect_repeat_is_harmless(key, start + 30ms)
  }
}

// A bot plays a day. At each beat, every key is tried in its place, even one that's refused while
// the clock plays on. Returns how many times a bark followed a soft call.
fn try_held_keys(seed: u32, manner: bots.Manner, has_clock: Bool) -> Int {
  var app = App.new(seed, has_clock), now = 0s, second_alarms = 0
  while app.game.phase is :day {
    now += 1s
    for key in every_action {
      var trial = copy app
      trial.press(key, now)
      if trial.game.beat() == app.game.beat() { trial.tick() }
      if trial.game.phase is not :day {
        // An alarm doesn't outlast its day.
        trial.wake()
        trial.expect_works(key, now)
      } else if not app.game.last_sound().is_alarm() and trial.game.last_sound().is_alarm() {
        expect_alarm_stands(trial, key, now)
      } else if app.game.last_sound() is :soft_call(_) and trial.game.last_sound() is :bark(_) {
        expect_alarm_stands(trial, key, now)
        second_alarms += 1
      }
    }

    action = bots.next_action(manner, app.game)
    if app.routine == action { app.tick() } else { app.press(action, now) }
  }

  second_alarms
}

fn Seat.hears_bark(self) -> Bool {
  @app.game.phase is :day and @app.game.last_sound() is :bark(_)
}

// Presses that key, and holds it for as long as the clock runs. It first repeats after `delay`.
fn Seat.hold_while_running(edit self, key: Str, delay: Duration) {
  _ = @type(key)
  var pause = delay
  while @app.routine is not none {
    @session.advance(pause)
    _ = @type("")
    had_heard_bark = @hears_bark()
    beat = @app.game.beat()
    _ = @type(key)
    expect not had_heard_bark or @app.game.beat() == beat
    pause = 90ms
  }
}

test "an alarm stops a dig even if d is held down" {
  var seat = Seat.new()
  _ = seat.type("\rll")
  expect seat.hold("d", 9s).contains("ALARM!")
  expect seat.app.game.beat() == 13 and seat.app.game.player().hearts == 3
}

test "with no clock, an alarm stops a held d until it has been let go" {
  var seat = Seat.new(has_clock: false)
  _ = seat.type("\rll")
  screen = seat.hold("d", 2s)
  expect_all(screen, ["Dusk in 167", "ALARM! Eagle, east!", "♥♥♥ You", " 4 to go", "let go"])

  seat.session.advance(1s)
  expect not seat.type("").contains("let go")
  expect seat.type("d").contains("Dusk in 166")
}

test "an alarm stops a held Space, and b then plays at once" {
  var seat = Seat.new()
  _ = seat.type("\rll")
  expect_all(seat.hold(" ", 3s), ["Dusk in 123", "ALARM!", "♥♥♥ You", "let go"])
  screen = seat.type("b")
  expect screen.contains("Dusk in 122") and not screen.contains("let go")
}

test "an alarm stops a held walking key" {
  var seat = Seat.new(2)
  _ = seat.type("\r" + " ".repeat(45))
  screen = seat.hold(each("h", "\x1b[D"), 1s)
  expect_all(screen, ["Dusk in 130", "ALARM! Eagle, south-west!", "♥♥♥ You", "let go"])
}

test "an alarm stops a held c, even in a hole" {
  var seat = Seat.new()
  _ = seat.type(each("\r", "\rll"))
  expect_all(seat.hold("c", 5s), ["ALARM!", "♥♥♥ You", "let go"])
  expect seat.app.game.sounds.count(sound => sound is :bark(_)) == 1
}

test "a soft call stops the clock, and a held d" {
  var seat = minded_seat(315, has_clock: true)
  expect_all(seat.hold("d", 6s), ["Dusk in 129", "Hush! Eagle", " 4 to go", "let go"])
  expect seat.wait(5) == 0
  expect seat.type("d").contains("Dusk in 128") and seat.wait(5) == 0
}

test "a bark that follows a soft call stops a held key again" {
  var seat = minded_seat(315)
  expect_all(seat.hold("d", 2s), ["Dusk in 129", "Hush!", "let go"])
  seat.let_go()
  expect_all(seat.hold("d", 2s), ["Dusk in 127", "ALARM!", "let go"])
}

test "a key that's held right through a pause hasn't been let go" {
  var seat = Seat.new(has_clock: false)
  _ = seat.type("\rll")
  _ = seat.hold("d", 1s)
  (opening, closing, columns) = each(("?", "\r", 80), ("q", "n", 80), ("", "", 40))
  seat.session.resize((columns, 24))
  _ = seat.type(opening)
  _ = seat.hold("d", 2s)
  seat.session.resize((80, 24))
  _ = seat.type(closing)
  expect_all(seat.hold("d", 1s), ["Dusk in 167", "ALARM!", "let go"])
}

// Keyboards wait from about 250 to 660 ms before they repeat.
test "a bark stops any dig or shift until the player chooses what to do" {
  set_time_limit(120s)
  (manner, held) = each((bots.Manner.reckless, Action.dig), (:neighborly, :watch))
  delay = each(250ms, 660ms)
  choice = each(held, Action.bolt)
  var barks = 0
  for seed in 1..=4 {
    var seat = Seat.new(u32(seed), has_clock: true)
    _ = seat.type("\r")
    while seat.app.game.phase is :day {
      seat.let_go()
      action = bots.next_action(manner, seat.app.game)
      if action != held {
        if seat.app.routine == action { _ = seat.wait(1) } else { _ = seat.type(key_for(action)) }
        continue
      }

      seat.hold_while_running(key_for(held), delay)
      if not seat.hears_bark() or seat.app.game.player().posture is :upright { continue }

      barks += 1
      beat = seat.app.game.beat()
      _ = seat.hold(key_for(held), 2s)
      expect seat.app.game.beat() == beat

      // She can bolt at once, or let the key go and then brave the alarm.
      if choice == held { _ = seat.wait(2) }
      _ = seat.type(key_for(choice))
      expect seat.app.game.beat() == beat + 1
    }
  }

  expect barks >= 3
}

test "no key that's already held carries her past the start of an alarm" (
  seed: u32,
  manner: bots.Manner,
  has_clock: Bool,
) {
  set_time_limit(120s)
  _ = try_held_keys(seed, manner, has_clock)
}

test "no held key carries her past a soft call, or past a bark that follows one" {
  set_time_limit(120s)
  has_clock = each(true, false)
  var second_alarms = 0
  for seed in bots.early_call_seeds { second_alarms += try_held_keys(seed, :calling, has_clock) }

  expect second_alarms > 0
}
