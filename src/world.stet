// One day on the land, as it really is. It moves on a beat at a time.
part alarms, companions, danger, digging, favors, foraging, gifts, moves, night, setup

import random { Rng }
import ./band { Meerkat, Posture, Who }
import ./duty
import ./land { Land, Mound, Side, Spot }
import ./larder { Kind, Larder, Morsel }
import ./predators { Alarm, Predator, Species }
import ./season { Day }

pub type Event =
  | ate(Who, Kind)
  | caught_scorpion(Who)
  // A companion got the morsel that the player was digging for. It's that morsel's only event.
  | got_first(Who, Kind)
  | gave_scorpion(Who)
  | owes_favor(Who)
  | called(Reply)
  | wounded(Who, Species)
  | taken(Who, Species)

const beats_per_burn = 3
const bolt_speed = 2

pub type World {
  pub readonly land: Land,
  pub readonly larder: Larder,
  pub readonly band: [Meerkat; band.size],
  // Who owes the player a favor, in the order of `Who`.
  pub readonly owes: [Bool; band.size],
  pub readonly minding: Minding? = none,
  pub readonly prowlers: List<Predator> = [],
  pub readonly beat: Size = 0,
  // What happened in the last beat, whether or not the player could tell.
  pub readonly events: List<Event> = [],
  // The average number of beats between one predator and the next.
  lull: Size,
  // What's left of the present lull.
  next_arrival: Int,
  rng: Rng,
}
  claim every i in 0..band.size { Int(@band[i].who) == i }

  // A meerkat is gone just when it has no hearts.
  claim every meerkat in @band { (meerkat.posture is :lost) == (meerkat.hearts == 0) }

  // **A sentry stands on a mound,** and has just that mound's blind sides.
  claim every meerkat in @band {
    if meerkat.posture is :watching(blind_sides) {
      any mound in @land.mounds { mound.at == meerkat.at and mound.blind_sides == blind_sides }
    }
  }

  // A minder's post is a real mound.
  claim if @minding is some(minding) { @land.mounds.has(minding.post) }

pub fn World.beats_left(self) -> Int { season.day_beats - @beat }

// What a belly will burn between now and that beat.
pub fn World.burn_until(self, beat: Int) -> Int { beat / beats_per_burn - @beat / beats_per_burn }

pub fn World.meerkat(self, who: Who) -> Meerkat { @band[Int(who)] }

// Plays one beat, or fails with a Refusal and changes nothing. A bolt takes the player toward
// `hole`, or the nearest if she has chosen none.
pub fn World.play(edit self, action: Action, hole: Spot? = none) {
  proved require @meerkat(:you).is_alive()

  claim if fails { identical(self, old self) and action is not :bolt }
  claim @land == old @land

  // Hearts never come back.
  claim every who: Who { @meerkat(who).hearts <= (old self).meerkat(who).hearts }

  // A belly burns 1 in every 3 beats, and gains just the morsels that it ate.
  claim larder.keeps_meals(old @larder.morsels, @larder.morsels)
  claim if succeeds { @beat == old @beat + 1 }
  claim if succeeds {
    every who: Who {
      burned = if @beat % 3 == 0 { 1 } else { 0 }
      @larder.belly(who)
        == max((old @larder).belly(who) - burned, 0)
          + larder.meals_between(old @larder, @larder, who)
    }
  }

  // A bolt takes her 2 steps toward her hole.
  claim if succeeds and action is :bolt and hole is some(goal) {
    has_bolted((old self).meerkat(:you).at, @meerkat(:you).at, goal)
  }

  // A gift feeds the companion that was named before the beat.
  claim if succeeds and action is :give {
    (old self).gift_taker() is some(taker) and larder.has_fed(old @larder, @larder, :you, taker)
  }

  // **Her hole is hers.**
  claim every who: Who { who is :you or keeps_out_of_her_hole(old self, self, who) }

  // **Blind while digging.**
  claim if succeeds { @tells_digger_of_no_loss() }

  // A companion takes the watch only when it's well fed, and has given it up if it's hungry.
  claim if succeeds {
    every i in 1..band.size {
      follows_hunger(old @band[i], @band[i], @larder.belly(@band[i].who))
    }
  }

  // **A favor buys one minding,** from the companion that owed it.
  claim if succeeds { is_paid_for(old self, self, action) }
  claim spends_favors_on_minding(old self, self, action)

  // **No favor is thrown away at dusk.**
  claim if succeeds { is_called_in_time(old self, self) }

  // A minder is never hungry.
  claim if succeeds and @minding is some(minding) { @larder.belly(minding.who) > 45 }

  // Whoever ends the beat in a hole has come to no harm.
  claim every who: Who {
    if @land.holes.has(@meerkat(who).at) { @meerkat(who).hearts == (old self).meerkat(who).hearts }
  }

  if @refusal(action) is some(reason) { fail reason }

  // This comes before bellies burn, which could turn the choice into a tie.
  taker = @gift_taker()
  @events.clear()
  @beat += 1
  if @beat % beats_per_burn == 0 { @burn_bellies() }

  @spread_alarms()
  @move_player(action, taker, hole)

  // A gift can save a minding that hunger would end, and a call can follow one that has just ended.
  @count_down_minding()
  if action is :call { @call() }

  // Each hears what those before it have just done, so two sentries never both give way.
  for done, who in band.companions {
    invariant is_paid_for(old self, self, action)
    invariant if action is :call { @meerkat(:you).posture is not :watching(_) }
    invariant every other: Who {
      other is :you or keeps_out_of_her_hole(old self, self, other)
    }

    invariant every i in 1..band.size {
      if i <= done {
        follows_hunger(old @band[i], @band[i], @larder.belly(@band[i].who))
      } else {
        @band[i].job == old @band[i].job
      }
    }

    if @meerkat(who).is_alive() { @move_companion(who) }
  }

  @move_predators()
}

fn World.burn_bellies(edit self) {
  claim @larder.morsels == old @larder.morsels
  claim every who: Who { @larder.belly(who) == max((old @larder).belly(who) - 1, 0) }

  for who in Who.all { @larder.burn(who, 1) }
}

// This and the three below are how any meerkat moves, whether it's the player or a companion.
fn World.stand_up(edit self, who: Who) {
  proved require @meerkat(who).is_alive()

  edit meerkat = @band[Int(who)]
  if meerkat.posture is :digging { @larder.let_sand_slip(meerkat.at) }
  meerkat.posture = :upright
}

fn World.keep_watch(edit self, who: Who, mound: Mound) {
  proved require @meerkat(who).is_alive()
  proved require @land.mounds.has(mound) and mound.at == @meerkat(who).at

  @band[Int(who)].posture = :watching(mound.blind_sides)
}

fn World.walk_toward(edit self, who: Who, goal: Spot, steps: Size) {
  proved require @meerkat(who).is_alive()

  @stand_up(who)
  @band[Int(who)].at = @meerkat(who).at.toward(goal, steps)
}

fn World.bolt(edit self, who: Who, hole: Spot? = none) {
  proved require @meerkat(who).is_alive()

  @walk_toward(who, hole else @land.nearest_hole(@meerkat(who).at), bolt_speed)
}

// The rest of this file defines the terms that the claims use.

spec fn harms_nobody(before: [Meerkat], after: [Meerkat]) -> Bool {
  after.size == before.size and every i in 0..before.size { after[i].hearts == before[i].hearts }
}
