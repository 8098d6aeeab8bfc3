// Players for the tests. They know only what the screen shows.
import ./duty
import ./game { Game }
import ./land { Side, Spot }
import ./larder { Morsel }
import ./world { Action }

// All of them bolt at an alarm.
pub type Manner =
  | reckless    // digs deep whether or not anyone is on watch
  | timid       // never digs deep
  | freeloader  // digs deep only under cover, and does nothing to earn it
  | neighborly  // the same, but gives scorpions and takes shifts

pub fn step_toward(game: Game, goal: Spot) -> Action {
  from = game.player().at
  side = Side.all.first_where(side => from.neighbor(side) == from.toward(goal, 1))
  :walk(side else return :look)
}

fn is_covered(game: Game, spot: Spot) -> Bool {
  game.last_sound() is not :silence and game.chart.sentry is some(sentry) and sentry.sees(spot)
}

fn dares(manner: Manner, game: Game, morsel: Morsel) -> Bool {
  morsel.scoops_left() <= 6 or match manner {
    :reckless => true
    :timid => false
    :freeloader | :neighborly => is_covered(game, morsel.at)
  }
}

fn is_worth_a_gift(game: Game) -> Bool {
  taker = game.gift_taker() else return false
  belly = game.chart.glimpse_of(taker)?.belly else return false
  game.last_sound() is :silence and duty.well_fed - 19 <= belly < duty.well_fed
}

fn take_shift(game: Game) -> Action {
  from = game.player().at
  mound = game.land().mounds.min_by(mound => from.steps_to(mound.at)) else panic("no mounds")
  if from == mound.at { :watch } else { step_toward(game, mound.at) }
}

pub fn next_action(manner: Manner, game: Game) -> Action {
  from = game.player().at
  if game.sounds.last_items(5).any(sound => sound is :alarm(_)) { return :bolt }
  if game.has_scorpion() {
    return if manner is :neighborly and is_worth_a_gift(game) { :give } else { :eat }
  }

  if game.underfoot() is some(morsel) and dares(manner, game, morsel) { return :dig }

  is_fed = game.belly() >= game.need() + 30
  if is_fed {
    return if manner is :neighborly { take_shift(game) } else { :bolt }
  }

  choices = game.chart.morsels.filter(morsel => dares(manner, game, morsel))
  best =
    choices.min_by(morsel => from.steps_to(morsel.at) + morsel.scoops_left() - morsel.kind.food / 2)
  if manner is :neighborly and game.last_sound() is :silence {
    is_shift_due = game.player().posture is :watching(_) or best?.kind != :scorpion
    has_relief = game.chart.companions.any(glimpse => {
      glimpse.meerkat.is_alive()
        and glimpse.belly >= duty.well_fed
        and game.beat() - glimpse.beat < 10
    })

    if is_shift_due and not has_relief { return take_shift(game) }
  }

  if best is some(morsel) { return step_toward(game, morsel.at) }

  // With nothing to dig, it tours the mounds.
  step_toward(game, game.land().mounds[game.beat() / 20 % 4].at)
}

pub fn play_season(manner: Manner, seed: u32) -> Game {
  var game = Game.new(seed)
  while game.phase is not :over(_) {
    beat = game.beat()
    game.play(next_action(manner, game))
    if game.beat() == beat { panic("the bot was refused") }
    game.wake()
  }

  game
}

pub fn wins(manner: Manner, seasons: u32) -> Int {
  var count = 0
  for seed in 0..seasons {
    if play_season(manner, seed).phase == :over(:rain) { count += 1 }
  }

  count
}
