// The game as the player knows it. The world is private to this module, so the screen can show only
// her own body, her chart and what she hears.
import random
import ./band { Meerkat, Who }
import ./chart { Chart }
import ./escape
import ./hearing { Sound }
import ./land { Land, Spot }
import ./larder { Morsel }
import ./news { Line }
import ./season { Day }
import ./world { Action, Minding, World }

// `shortfall` is how much the player's supper lacked.
pub type Outcome = rain(shortfall: Size) | caught | starved
pub type Phase = day | dusk(shortfall: Size) | over(Outcome)

pub type Game {
  pub readonly seed: u32,
  pub readonly today: Day,
  pub readonly phase: Phase = :day,
  world: World,
  pub readonly chart: Chart = Chart.new(),
  // What she has heard today, one for each beat.
  pub readonly sounds: List<Sound> = [],
  pub readonly lines: List<Line>,
  // The hole that she's running for, if her last beat was a bolt that left her in the open.
  bolting_to: Spot? = none,
}
  // The season goes on only while she lives.
  claim if @phase is not :over(_) { @player().is_alive() }

  // **The peeping never lies,** whatever she's doing. By day, nor does any other sound.
  claim hearing.is_true_peeping(@world, @sounds.last() else :silence)
  claim if @phase is :day { hearing.is_true_sound(@world, @sounds.last() else :silence) }

  // With her head up, the cover on her chart is that of a sentry who is there now.
  claim if @phase is :day and @player().posture is not :digging { @chart.has_true_sentry(@world) }

  // **A bolt is never a long way round,** even part of the way through it.
  claim if @bolting_to is some(hole) { escape.is_near_enough(@world.land, @player().at, hole) }

  // **Only morsels fill a belly.** Within a day it gains no more than it has eaten, and a new day
  // finds it as the night left it.
  claim every method {
    if @today == old @today {
      larder.keeps_meals(old @world.larder.morsels, @world.larder.morsels) and every who: Who {
        @world.larder.belly(who) - (old @world.larder).belly(who)
          <= larder.meals_between(old @world.larder, @world.larder, who)
      }
    } else {
      every who: Who { @world.larder.belly(who) == (old @world.larder).belly(who) }
    }
  }

  // **Hearts never come back,** by day or by night.
  claim every method {
    every who: Who {
      @world.meerkat(who).hearts <= (old self).world.meerkat(who).hearts
    }
  }

pub fn Game.new(seed: u32) -> Game {
  dawn(seed, :first, World.new(random.stream(seed, 0), season.first_bellies, Day.first.lull))
}

fn dawn(seed: u32, today: Day, take world: World) -> Game {
  proved require world.meerkat(:you).is_alive()
  proved require world.is_still()

  var game = Game { seed, today, world, lines: [Line { beat: 0, text: today.omen, tone: :plain }] }
  game.chart.update(game.world)
  game
}

pub fn Game.land(self) -> read Land { @world.land }

pub fn Game.beat(self) -> Size { @world.beat }

pub fn Game.beats_left(self) -> Int { @world.beats_left() }

pub fn Game.player(self) -> Meerkat { @world.meerkat(:you) }

pub fn Game.belly(self) -> Size { @world.larder.belly(:you) }

// The belly that would see her through the rest of the day, and the night.
pub fn Game.need(self) -> Int { @today.supper + @world.burn_until(season.day_beats) }

pub fn Game.survivors(self) -> Int { band.companions.count(who => @world.meerkat(who).is_alive()) }

// Each heart that's left in the band is worth 20, and her spare food is added.
pub fn Game.score(self) -> Int { 20 * @world.band.sum(meerkat => meerkat.hearts) + @belly() }

// Who would get her scorpion, if she has one.
pub fn Game.gift_taker(self) -> Who? {
  if @has_scorpion() { @world.gift_taker() } else { none }
}

// The minding as her chart has it. Dusk ends it, but leaves the chart alone.
pub fn Game.minding(self) -> Minding? {
  if @phase is :day { @chart.minding } else { none }
}

pub fn Game.has_scorpion(self) -> Bool { @world.larder.carried_by(:you) is not none }

// The morsel under her feet. She can feel how near it is, even while she digs.
pub fn Game.underfoot(self) -> Morsel? { @world.larder.buried_at(@player().at) }

pub fn Game.last_sound(self) -> Sound {
  claim hearing.is_true_peeping(@world, result)
  claim if @phase is :day { hearing.is_true_sound(@world, result) }

  @sounds.last() else :silence
}

// The hole that b would run for. There's none while she's in one, or once the day is over.
pub fn Game.bolt_hole(self) -> Spot? {
  claim (result is not none) == (@phase is :day and not @land().holes.has(@player().at))
  claim if result is some(hole) { escape.is_near_enough(@land(), @player().at, hole) }

  from = @player().at
  if @phase is not :day or @land().holes.has(from) { return none }
  @bolting_to else escape.choose_hole(@land(), from, @last_sound().bearing())
}

// The hole that her map marks as b's. The map can't change during a dig, and the mark mustn't go
// stale, so a digger gets none where an alarm could move it.
pub fn Game.marked_hole(self) -> Spot? {
  // **A hole that's marked is the one that b runs for.** Only a dig can leave it unmarked.
  claim result == @bolt_hole() or (result is none and @player().posture is :digging)

  player = @player()
  if player.posture is :digging and not escape.is_foregone(@land(), player.at) { return none }
  @bolt_hole()
}

pub fn Game.play(edit self, action: Action) {
  // **Blind while digging.**
  claim if @player().posture is :digging { @chart == old @chart }

  // b runs for its hole, and keeps to it until she's in any hole or the day is over.
  claim if action is :bolt and (old self).bolt_hole() is some(hole) {
    world.has_bolted((old self).player().at, @player().at, hole)
      and (@bolt_hole() is none or @bolt_hole() == hole)
  }

  // Each beat adds one sound to what she has heard, and changes none of the others.
  claim @sounds
    == if @beat() == (old self).beat() { old @sounds } else { old @sounds + [@last_sound()] }

  // **Holes are safe.** All that can hurt in one is the player's own hungry night.
  claim every who: Who {
    if @land().holes.has(@world.meerkat(who).at) and (who is not :you or @beats_left() != 0) {
      @world.meerkat(who).hearts == (old self).world.meerkat(who).hearts
    }
  }

  if @phase is not :day { return }
  sound_before = @last_sound()
  hole = if action is :bolt { @bolt_hole() } else { none }
  @world.play(action, hole) catch refusal {
    @lines.push(Line { beat: @beat(), text: refusal.message, tone: :plain })
    return @lines.dedup()
  }

  @bolting_to = if @world.land.holes.has(@world.meerkat(:you).at) { none } else { hole }
  @chart.update(@world)
  sound = hearing.listen(@world)
  @lines += news.of_beat(@world, sound, sound_before)
  @sounds.push(sound)
  if not @world.meerkat(:you).is_alive() {
    @phase = :over(:caught)
  } else if @beats_left() == 0 {
    @end_day()
  }
}

fn Game.end_day(edit self) {
  // The night leaves her chart alone, and doesn't start her digging.
  claim @chart == old @chart
  claim if @player().posture is :digging { (old self).player().posture is :digging }

  // Each belly pays for today's night, once, and she loses a heart just if hers can't.
  claim every who: Who {
    (before, after) = (old @world.larder, @world.larder)
    had = before.belly(who) + larder.meals_between(before, after, who)
    cost = if who is :you { (old @today).supper } else { 35 }
    lost = if who is :you and had < cost { 1 } else { 0 }
    after.belly(who) == max(had - cost, 0)
      and @world.meerkat(who).hearts == max((old @world).meerkat(who).hearts - lost, 0)
  }

  shortfall = @world.sleep(@today)
  @phase = if not @world.meerkat(:you).is_alive() {
    :over(:starved)
  } else if @today.next() is none {
    :over(:rain(shortfall))
  } else {
    :dusk(shortfall)
  }
}

// After dusk, starts the next day on fresh ground.
pub fn Game.wake(edit self) {
  claim every who: Who {
    @world.meerkat(who).hearts == (old self).world.meerkat(who).hearts
  }

  // Favors are kept overnight.
  claim @world.owes == old @world.owes

  if @phase is not :dusk(_) { return }
  tomorrow = @today.next() else panic("the last day ends the game")
  var bellies: [Size; band.size] = [0; band.size], hearts: [Size; band.size] = [0; band.size]
  for index, who in Who.all {
    bellies[index] = @world.larder.belly(who)
    hearts[index] = @world.meerkat(who).hearts
  }

  rng = random.stream(@seed, Int(tomorrow))
  self = dawn(@seed, tomorrow, World.new(rng, bellies, tomorrow.lull, hearts, @world.owes))
}
