// The state of the interface: the game, and whatever the player has left running.
import ./game { Game }
import ./world { Action }

// While anything covers the board, the clock stands still.
pub type Cover = help | quit_question

// A terminal doesn't say when a key is let go. One that's held repeats sooner than this.
const release_time = 700ms

// `is_stopped` means that an alarm has stopped its action since the key first went down.
data Keystroke { action: Action, at: Duration, is_stopped: Bool = false }

pub type App {
  pub readonly game: Game,
  // An action that repeats on the clock until it's done, or another key is pressed.
  pub readonly routine: Action? = none,
  pub cover: Cover? = :help,
  // If this is false, every beat waits for a key.
  pub readonly has_clock: Bool,
  last_key: Keystroke? = none,
}

pub fn App.new(seed: u32, has_clock: Bool) -> App { App { game: Game.new(seed), has_clock } }

fn is_calm(game: Game) -> Bool { game.last_sound() is not :alarm(_) }

// An alarm stops the clock, so that escaping doesn't take quick fingers. Silence doesn't, since
// noticing it is the game.
fn carries_on(game: Game, action: Action) -> Bool {
  player = game.player()
  game.phase is :day and match action {
    :dig => player.posture is :digging and is_calm(game)
    :watch => player.posture is :watching(_) and is_calm(game)
    :bolt => not game.land().holes.has(player.at)
    :walk(_) | :look | :eat | :give => false
  }
}

fn App.play(edit self, action: Action) {
  beat_before = @game.beat()
  was_calm = is_calm(@game)
  @game.play(action)
  was_refused = @game.beat() == beat_before
  if was_refused { return }
  @routine = if @has_clock and carries_on(@game, action) { action } else { none }
  if @has_clock and action is :dig | :watch and was_calm and not is_calm(@game) {
    if edit @last_key is some(key) and key.action == action { key.is_stopped = true }
  }
}

// `now` is how long the program has been running.
pub fn App.press(edit self, action: Action, now: Duration) {
  // A key that has been held since before an alarm is no answer to it.
  is_stopped = @last_key is some(key)
    and key.is_stopped
    and key.action == action
    and now - key.at < release_time
  @last_key = Keystroke { action, at: now, is_stopped }
  if is_stopped { return }

  // A held key would race through the dig, too fast to hear anything.
  if action is :dig and @routine == :dig { return }
  @play(action)
}

pub fn App.tick(edit self) {
  if @routine is some(action) { @play(action) }
}

pub fn App.wake(edit self) { @game.wake() }

pub fn App.start_next_season(edit self) { @game = Game.new(@game.seed +% 1) }
