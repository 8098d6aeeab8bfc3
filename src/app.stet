// The state of the interface: the game, and whatever the player has left running.
import ./game { Game }
import ./world { Action }

// While anything covers the board, the clock stands still.
pub type Cover = help | quit_question

pub type App {
  pub readonly game: Game,
  // An action that repeats on the clock until it's done, or another key is pressed.
  pub readonly routine: Action? = none,
  pub cover: Cover? = :help,
  // If this is false, every beat waits for a key.
  has_clock: Bool,
}

pub fn App.new(seed: u32, has_clock: Bool) -> App { App { game: Game.new(seed), has_clock } }

// An alarm stops the clock, so that escaping doesn't take quick fingers. Silence doesn't, since
// noticing it is the game.
fn carries_on(game: Game, action: Action) -> Bool {
  player = game.player()
  is_calm = game.last_sound() is not :alarm(_)
  game.phase is :day and match action {
    :dig => player.posture is :digging and is_calm
    :watch => player.posture is :watching(_) and is_calm
    :bolt => not game.land().holes.has(player.at)
    :walk(_) | :look | :eat | :give => false
  }
}

fn App.play(edit self, action: Action) {
  beat_before = @game.beat()
  @game.play(action)
  was_refused = @game.beat() == beat_before
  if was_refused { return }
  @routine = if @has_clock and carries_on(@game, action) { action } else { none }
}

pub fn App.press(edit self, action: Action) {
  // A held key would race through the dig, too fast to hear anything.
  if action is :dig and @routine == :dig { return }
  @play(action)
}

pub fn App.tick(edit self) {
  if @routine is some(action) { @play(action) }
}

pub fn App.wake(edit self) { @game.wake() }

pub fn App.start_next_season(edit self) { @game = Game.new(@game.seed +% 1) }
