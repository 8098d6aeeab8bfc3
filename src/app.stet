// The state of the interface: the game, and whatever the player has left running.
import ./game { Game }
import ./world { Action }

// While one of these is open, the clock stands still.
pub type Overlay = help | quit_question(is_over_help: Bool)

pub type HelpPage = basics | favors

// A terminal doesn't say when a key is let go. One that's held repeats sooner than this.
const release_time = 700ms

// `is_stopped` means that the key has been held since before an alarm.
data Keystroke { action: Action, at: Duration, is_stopped: Bool = false }

pub type App {
  pub readonly game: Game,
  // An action that repeats on the clock until it's done, or another key is pressed.
  pub readonly routine: Action? = none,
  pub overlay: Overlay? = :help,
  pub help_page: HelpPage = :basics,
  // If this is false, every beat waits for a key.
  pub readonly has_clock: Bool,
  // The latest press of each key that may still be down, with the newest last.
  held_keys: List<Keystroke> = [],
  // When the latest key was pressed, if it was ignored.
  ignored_at: Duration? = none,
}

pub fn App.new(seed: u32, has_clock: Bool) -> App { App { game: Game.new(seed), has_clock } }

// An alarm stops the clock, so that escaping doesn't take quick fingers. Silence doesn't, since
// noticing it is the game.
fn carries_on(game: Game, action: Action) -> Bool {
  player = game.player()
  game.phase is :day and match action {
    :dig => player.posture is :digging and not game.last_sound().is_alarm()
    :watch => player.posture is :watching(_) and not game.last_sound().is_alarm()
    :bolt => not game.land().holes.has(player.at)
    :walk(_) | :look | :eat | :give | :call => false
  }
}

// Says whether a repeat of that key could cost her a beat in the open.
fn is_risky(game: Game, action: Action) -> Bool {
  match action {
    :bolt => false
    :look => not game.land().holes.has(game.player().at)
    :eat | :give => game.has_scorpion()
    :walk(_) | :dig | :watch | :call => true
  }
}

fn App.play(edit self, action: Action) {
  beat_before = @game.beat()
  sound_before = @game.last_sound()
  @game.play(action)
  was_refused = @game.beat() == beat_before
  if was_refused { return }
  @routine = if @has_clock and carries_on(@game, action) { action } else { none }
  if @game.last_sound().starts_alarm(sound_before) and @game.phase is :day { @stop_keys(action) }
}

// An alarm stops the key whose beat began it. If the clock played that beat, she may be holding
// another, which has been refused so far.
fn App.stop_keys(edit self, played: Action) {
  latest = @held_keys.last()?.action
  for edit key in @held_keys {
    if key.action == played or key.action == latest { key.is_stopped = true }
  }
}

fn App.is_stopped(self, action: Action) -> Bool {
  is_risky(@game, action) and @held_keys.any(key => key.action == action and key.is_stopped)
}

// Notes that a key is down, without acting on it. `now` is how long the program has been running.
pub fn App.note_key(edit self, action: Action, now: Duration) {
  @held_keys.retain(key => now - key.at < release_time)
  is_stopped = @is_stopped(action)
  @held_keys.retain(key => key.action != action)
  @held_keys.push(Keystroke { action, at: now, is_stopped })
}

pub fn App.is_ignoring_key(self, now: Duration) -> Bool {
  @ignored_at is some(at) and now - at < release_time
}

pub fn App.press(edit self, action: Action, now: Duration) {
  @note_key(action, now)

  // A key that has been held since before an alarm is no answer to it.
  @ignored_at = if @is_stopped(action) { now } else { none }
  if @ignored_at is not none { return }

  // A held key would race through the dig or the shift, too fast to hear anything.
  if action is :dig | :watch and @routine == action { return }
  @play(action)
}

pub fn App.tick(edit self) {
  if @routine is some(action) { @play(action) }
}

pub fn App.wake(edit self) { @game.wake() }

pub fn App.start_next_season(edit self) { @game = Game.new(@game.seed +% 1) }
