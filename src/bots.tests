// Players for the tests. They know only what the screen shows.
import ./band { Meerkat }
import ./duty
import ./game { Game }
import ./hearing { SoftCall }
import ./land { Mound, Side, Spot }
import ./larder { Morsel }
import ./world { Action }

// All of them bolt at a bark.
pub type Manner =
  | reckless    // digs deep whether or not anyone is on watch
  | timid       // never digs deep
  | freeloader  // digs deep only under cover, and does nothing to earn it
  | neighborly  // the same, but gives scorpions and takes shifts
  | calling     // the same again, and calls in its favors

// In these seasons, the calling bot hears a soft call on the first day.
pub const early_call_seeds: [u32; 3] = [123, 229, 448]

// Three seasons whose first days show what that bot does.
pub fn sample_seeds(manner: Manner) -> [u32; 3] {
  if manner is :calling { early_call_seeds } else { [1, 2, 3] }
}

pub fn step_toward(game: Game, goal: Spot) -> Action {
  from = game.player().at
  side = Side.all.first_where(side => from.neighbor(side) == from.toward(goal, 1))
  :walk(side else return :look)
}

// The cover on the map may be stale, so a bot counts on it only until it hears silence.
fn trusts_cover(game: Game, spot: Spot) -> Bool {
  game.last_sound() is not :silence and game.chart.sentry is some(sentry) and sentry.sees(spot)
}

fn dares(manner: Manner, game: Game, morsel: Morsel) -> Bool {
  morsel.scoops_left() <= 6 or match manner {
    :reckless => true
    :timid => false
    :freeloader | :neighborly => trusts_cover(game, morsel.at)
    :calling =>
      trusts_cover(game, morsel.at) or is_minded(game, morsel.at) or can_call(game, morsel.at)
  }
}

// Finds out by imagining the player on watch there.
pub fn overlooks(mound: Mound, spot: Spot) -> Bool {
  Meerkat { who: :you, at: mound.at, posture: :watching(mound.blind_sides) }.sees(spot)
}

fn is_minded(game: Game, spot: Spot) -> Bool {
  game.minding() is some(minding) and overlooks(minding.post, spot)
}

fn can_call(game: Game, spot: Spot) -> Bool {
  game.minding() is none
    and game.land().mounds.any(mound => overlooks(mound, spot))
    and game.chart.companions.any(glimpse => {
      game.chart.debtors.has(glimpse.meerkat.who)
        and glimpse.belly >= duty.well_fed
        and glimpse.beat == game.beat()
    })
}

// Says whether the morsel will be up while the hunter is still two beats away.
fn has_time_to_finish(game: Game, call: SoftCall) -> Bool {
  game.player().posture is :digging
    and game.underfoot() is some(morsel)
    and (morsel.scoops_left() + 2) * call.species.stalking_speed < call.steps
}

fn is_worth_a_gift(game: Game) -> Bool {
  taker = game.gift_taker() else return false
  belly = game.chart.glimpse_of(taker)?.belly else return false
  game.last_sound() is :silence and duty.well_fed - 19 <= belly < duty.well_fed
}

fn take_shift(game: Game) -> Action {
  from = game.player().at
  mound = game.land().mounds.min_by(mound => from.steps_to(mound.at)) else panic("no mounds")
  if from == mound.at { :watch } else { step_toward(game, mound.at) }
}

pub fn next_action(manner: Manner, game: Game) -> Action {
  from = game.player().at
  if game.sounds.last_items(5).any(sound => sound is :bark(_)) { return :bolt }
  if game.last_sound() is :soft_call(call) {
    return if has_time_to_finish(game, call) { :dig } else { :bolt }
  }

  is_helpful = manner is :neighborly | :calling
  if game.has_scorpion() {
    return if is_helpful and is_worth_a_gift(game) { :give } else { :eat }
  }

  if manner is :calling and game.underfoot()?.kind == :grub and can_call(game, from) {
    return :call
  }

  if game.underfoot() is some(morsel) and dares(manner, game, morsel) { return :dig }

  is_fed = game.belly() >= game.need() + 30
  if is_fed {
    return if is_helpful { take_shift(game) } else { :bolt }
  }

  choices = game.chart.morsels.filter(morsel => dares(manner, game, morsel))
  best =
    choices.min_by(morsel => from.steps_to(morsel.at) + morsel.scoops_left() - morsel.kind.food / 2)
  if is_helpful and game.last_sound() is :silence {
    is_shift_due = game.player().posture is :watching(_) or best?.kind != :scorpion
    has_relief = game.chart.companions.any(glimpse => {
      glimpse.meerkat.is_alive()
        and glimpse.belly >= duty.well_fed
        and game.beat() - glimpse.beat < 10
    })

    if is_shift_due and not has_relief { return take_shift(game) }
  }

  if best is some(morsel) { return step_toward(game, morsel.at) }

  // With nothing to dig, it tours the mounds.
  step_toward(game, game.land().mounds[game.beat() / 20 % 4].at)
}

pub fn play_season(manner: Manner, seed: u32) -> Game {
  var game = Game.new(seed)
  while game.phase is not :over(_) {
    beat = game.beat()
    game.play(next_action(manner, game))
    if game.beat() == beat { panic("the bot was refused") }
    game.wake()
  }

  game
}

pub fn wins(manner: Manner, seasons: u32) -> Int {
  var count = 0
  for seed in 0..seasons {
    if play_season(manner, seed).phase is :over(:rain(_)) { count += 1 }
  }

  count
}
