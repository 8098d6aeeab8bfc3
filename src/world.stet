// One day on the land, as it really is. It moves on a beat at a time.
part companions, danger, favors

import random { Rng }
import ./band { Meerkat, Posture, Who }
import ./duty
import ./land { Land, Mound, Side, Spot }
import ./larder { Kind, Larder, Morsel }
import ./predators { Alarm, Predator, Species }
import ./season { Day }

// What the player does with one beat.
pub type Action = walk(Side) | look | dig | eat | give | watch | bolt | call

// Why the player can't do something. A refused action takes no time.
pub table Refusal | message: Str {
  edge            | "That's the end of the band's range."
  nothing_buried  | "Nothing is buried here. Stand on • § or ∞ to dig."
  mouth_full      | "There's a scorpion in your mouth. Eat it or give it away first."
  not_on_mound    | `Stand on a mound /\ to keep watch.`
  no_scorpion     | "You aren't carrying a scorpion."
  nobody_near     | "Get within two steps of a companion to give it your scorpion."
}

pub type Event =
  | ate(Who, Kind)
  | caught_scorpion(Who)
  // A companion got the morsel that the player was digging for. It's that morsel's only event.
  | got_first(Who, Kind)
  | gave_scorpion(Who)
  | owes_favor(Who)
  | called(Reply)
  | wounded(Who, Species)
  | taken(Who, Species)

const beats_per_burn = 3
const gift_steps = 2

table daily_count(kind: Kind) -> Size {
  :beetle   => 22
  :scorpion => 6
  :grub     => 14
}

pub type World {
  pub readonly land: Land,
  pub readonly larder: Larder,
  pub readonly band: [Meerkat; band.size],
  // Who owes the player a favor, in the order of `Who`.
  pub readonly owes: [Bool; band.size],
  pub readonly minding: Minding? = none,
  pub readonly prowlers: List<Predator> = [],
  pub readonly beat: Size = 0,
  // What happened in the last beat, whether or not the player could tell.
  pub readonly events: List<Event> = [],
  // The average number of beats between one predator and the next.
  lull: Size,
  // What's left of the present lull.
  next_arrival: Int,
  rng: Rng,
}
  claim every i in 0..band.size { Int(@band[i].who) == i }

  // A meerkat is gone just when it has no hearts.
  claim every meerkat in @band { (meerkat.posture is :lost) == (meerkat.hearts == 0) }

  // **A sentry stands on a mound,** and has just that mound's blind sides.
  claim every meerkat in @band {
    if meerkat.posture is :watching(blind_sides) {
      any mound in @land.mounds { mound.at == meerkat.at and mound.blind_sides == blind_sides }
    }
  }

  // A minder's post is a real mound.
  claim if @minding is some(minding) { @land.mounds.has(minding.post) }

fn bury_food(ground: Land, edit rng: Rng) -> List<(Kind, Spot)> {
  var spots = land.all_spots().filter(spot => ground.is_open_sand(spot))
  rng.shuffle(edit spots)
  var buried = List<(Kind, Spot)>()
  for kind in Kind.all {
    for _ in 0..daily_count(kind) { buried.push((kind, spots[buried.size])) }
  }

  buried
}

// Nobody is on watch, and nothing hunts.
pub spec fn World.is_still(self) -> Bool {
  @prowlers.is_empty() and every meerkat in @band { meerkat.posture is not :watching(_) }
}

// Everyone starts at the burrow. Those with no hearts were lost on an earlier day.
pub fn World.new(
  take rng: Rng,
  bellies: [Size; band.size],
  lull: Size,
  hearts: [Size; band.size] = [band.full_hearts; band.size],
  owes: [Bool; band.size] = [false; band.size],
) -> World {
  claim every who: Who { result.meerkat(who).hearts == hearts[Int(who)] }
  claim every who: Who { result.larder.belly(who) == bellies[Int(who)] }
  claim result.is_still()

  ground = Land.new(edit rng)
  food = Larder.new(bury_food(ground, edit rng), bellies)
  var meerkats = [Meerkat { who: :you, at: land.middle }; band.size]
  for index in 0..band.size {
    posture: Posture = if hearts[index] == 0 { :lost } else { :upright }
    meerkats[index] = Meerkat {
      who: Who.all[index],
      at: land.middle,
      posture,
      hearts: hearts[index],
    }
  }

  World { land: ground, larder: food, band: meerkats, owes, lull, next_arrival: lull, rng }
}

pub fn World.beats_left(self) -> Int { season.day_beats - @beat }

// What a belly will burn between now and that beat.
pub fn World.burn_until(self, beat: Int) -> Int { beat / beats_per_burn - @beat / beats_per_burn }

pub fn World.meerkat(self, who: Who) -> Meerkat { @band[Int(who)] }

spec fn is_in_reach(player: Meerkat, other: Meerkat) -> Bool {
  other.who is not :you and other.posture is not :lost and player.at.steps_to(other.at) <= 2
}

// Who would get the player's scorpion: the nearest companion in reach, and of those the fullest,
// since it's the nearest to standing guard.
pub fn World.gift_taker(self) -> Who? {
  claim if result is some(who) { is_in_reach(@meerkat(:you), @meerkat(who)) }

  // Nobody in reach is passed over, except for one that's nearer, or as near and at least as full.
  claim every other in @band {
    from = @meerkat(:you).at
    if is_in_reach(@meerkat(:you), other) {
      result is some(who)
        and (from.steps_to(@meerkat(who).at), -@larder.belly(who))
          <= (from.steps_to(other.at), -@larder.belly(other.who))
    }
  }

  player = @meerkat(:you)
  @band
    .filter(other => other.who is not :you and other.is_alive())
    .filter(other => player.at.steps_to(other.at) <= gift_steps)
    .min_by(other => (player.at.steps_to(other.at), -@larder.belly(other.who)))?.who
}

pub fn World.refusal(self, action: Action) -> Refusal? {
  player = @meerkat(:you)
  has_scorpion = @larder.carried_by(:you) is not none
  match action {
    :walk(side) if player.at.neighbor(side) is none => :edge
    :dig if has_scorpion => :mouth_full
    :dig if @larder.buried_at(player.at) is none => :nothing_buried
    :eat | :give if not has_scorpion => :no_scorpion
    :give if @gift_taker() is none => :nobody_near
    :watch if @land.mound_at(player.at) is none => :not_on_mound
    else => none
  }
}

spec fn is_digging_at(meerkat: Meerkat, spot: Spot) -> Bool {
  meerkat.posture is :digging and meerkat.at == spot
}

// Unless this companion was already digging where the player now stands, it isn't digging there
// now, and hasn't got what was buried there.
spec fn keeps_out_of_her_hole(before: World, after: World, who: Who) -> Bool {
  spot = after.meerkat(:you).at
  is_digging_at(before.meerkat(who), spot)
    or (not is_digging_at(after.meerkat(who), spot)
      and larder.leaves_alone(before.larder, after.larder, who, spot))
}

// Losing a morsel ends her dig, so a digger is never told of one.
spec fn World.tells_digger_of_no_loss(self) -> Bool {
  @meerkat(:you).posture is not :digging or every event in @events { event is not :got_first(_, _) }
}

// She has gone 2 steps at most, and is 2 steps nearer to the goal, or there.
pub spec fn has_bolted(from: Spot, to: Spot, goal: Spot) -> Bool {
  from.steps_to(to) <= 2 and to.steps_to(goal) == max(from.steps_to(goal) - 2, 0)
}

// Plays one beat, or fails with a Refusal and changes nothing. A bolt takes the player toward
// `hole`, or the nearest if she has chosen none.
pub fn World.play(edit self, action: Action, hole: Spot? = none) {
  proved require @meerkat(:you).is_alive()

  claim if fails { identical(self, old self) and action is not :bolt }
  claim @land == old @land

  // Hearts never come back.
  claim every who: Who { @meerkat(who).hearts <= (old self).meerkat(who).hearts }

  // A belly burns 1 in every 3 beats, and gains just the morsels that it ate.
  claim larder.keeps_meals(old @larder.morsels, @larder.morsels)
  claim if succeeds { @beat == old @beat + 1 }
  claim if succeeds {
    every who: Who {
      burned = if @beat % 3 == 0 { 1 } else { 0 }
      @larder.belly(who)
        == max((old @larder).belly(who) - burned, 0)
          + larder.meals_between(old @larder, @larder, who)
    }
  }

  // A bolt takes her 2 steps toward her hole.
  claim if succeeds and action is :bolt and hole is some(goal) {
    has_bolted((old self).meerkat(:you).at, @meerkat(:you).at, goal)
  }

  // A gift feeds the companion that was named before the beat.
  claim if succeeds and action is :give {
    (old self).gift_taker() is some(taker) and larder.has_fed(old @larder, @larder, :you, taker)
  }

  // **Her hole is hers.**
  claim every who: Who { who is :you or keeps_out_of_her_hole(old self, self, who) }

  // **Blind while digging.**
  claim if succeeds { @tells_digger_of_no_loss() }

  // A companion takes the watch only when it's well fed, and has given it up if it's hungry.
  claim if succeeds {
    every i in 1..band.size {
      follows_hunger(old @band[i], @band[i], @larder.belly(@band[i].who))
    }
  }

  // **A favor buys one minding,** from the companion that owed it.
  claim if succeeds { is_paid_for(old self, self, action) }
  claim spends_favors_on_minding(old self, self, action)

  // **No favor is thrown away at dusk.**
  claim if succeeds { is_called_in_time(old self, self) }

  // A minder is never hungry.
  claim if succeeds and @minding is some(minding) { @larder.belly(minding.who) > 45 }

  // Whoever ends the beat in a hole has come to no harm.
  claim every who: Who {
    if @land.holes.has(@meerkat(who).at) { @meerkat(who).hearts == (old self).meerkat(who).hearts }
  }

  if @refusal(action) is some(reason) { fail reason }

  // This comes before bellies burn, which could turn the choice into a tie.
  taker = @gift_taker()
  @events.clear()
  @beat += 1
  if @beat % beats_per_burn == 0 { @burn_bellies() }

  @spread_alarms()
  @move_player(action, taker, hole)

  // A gift can save a minding that hunger would end, and a call can follow one that has just ended.
  @count_down_minding()
  if action is :call { @call() }

  // Each hears what those before it have just done, so two sentries never both give way.
  for done, who in band.companions {
    invariant is_paid_for(old self, self, action)
    invariant if action is :call { @meerkat(:you).posture is not :watching(_) }
    invariant every other: Who {
      other is :you or keeps_out_of_her_hole(old self, self, other)
    }

    invariant every i in 1..band.size {
      if i <= done {
        follows_hunger(old @band[i], @band[i], @larder.belly(@band[i].who))
      } else {
        @band[i].job == old @band[i].job
      }
    }

    if @meerkat(who).is_alive() { @move_companion(who) }
  }

  @move_predators()
}

// The night burns what it costs. If the player's belly can't pay for it, she loses a heart.
// Returns how much she lacked.
pub fn World.sleep(edit self, today: Day) -> Size {
  // Only the player loses a heart in the night, and just one, if she goes short.
  claim every who: Who {
    lost = if who is :you and result > 0 { 1 } else { 0 }
    @meerkat(who).hearts == max((old self).meerkat(who).hearts - lost, 0)
  }

  // Each belly pays for the night out of what it had, and what it ate at bedtime.
  claim larder.keeps_meals(old @larder.morsels, @larder.morsels)
  claim every who: Who {
    had = (old @larder).belly(who) + larder.meals_between(old @larder, @larder, who)
    cost = if who is :you { today.supper } else { 35 }
    @larder.belly(who) == max(had - cost, 0) and (who is not :you or result == max(cost - had, 0))
  }

  // The night ends any minding, and keeps every favor.
  claim @minding is none and @owes == old @owes

  // Nobody moves in the night, and no time passes.
  claim @beat == old @beat
  claim every who: Who {
    was = (old self).meerkat(who)
    now = @meerkat(who)
    now.at == was.at and (now.posture == was.posture or (who is :you and now.posture is :lost))
  }

  @minding = none

  // A scorpion that's still being carried is eaten at bedtime.
  for meerkat in @band {
    if meerkat.is_alive() { _ = @larder.feed(meerkat.who, meerkat.who) }
  }

  shortfall = max(today.supper - @larder.belly(:you), 0)
  if shortfall > 0 { @band[Int(Who.you)].lose_heart() }
  for who in Who.all { @larder.burn(who, today.night_cost(who)) }
  shortfall
}

spec fn harms_nobody(before: [Meerkat], after: [Meerkat]) -> Bool {
  after.size == before.size and every i in 0..before.size { after[i].hearts == before[i].hearts }
}

spec fn starts_no_companion_digging(before: [Meerkat], after: [Meerkat]) -> Bool {
  after.size == before.size and every i in 1..before.size {
    if after[i].posture is :digging { is_digging_at(before[i], after[i].at) }
  }
}

fn World.burn_bellies(edit self) {
  claim @larder.morsels == old @larder.morsels
  claim every who: Who { @larder.belly(who) == max((old @larder).belly(who) - 1, 0) }

  for who in Who.all { @larder.burn(who, 1) }
}

fn World.move_player(edit self, action: Action, taker: Who?, hole: Spot?) {
  proved require @meerkat(:you).is_alive()

  claim harms_nobody(old @band, @band)
  claim larder.only_meals(old @larder, @larder)
  claim if (old @events).is_empty() { @tells_digger_of_no_loss() }
  claim starts_no_companion_digging(old @band, @band)
  claim larder.digs_up_only_for(old @larder, @larder, :you)
  claim keeps_favors(old @owes, @owes)
  claim if action is :bolt and hole is some(goal) {
    has_bolted((old self).meerkat(:you).at, @meerkat(:you).at, goal)
  }

  claim if action is :call { @owes == old @owes and @meerkat(:you).posture is :upright }
  claim if action is :call {
    every who: Who { @meerkat(who).at == (old self).meerkat(who).at }
  }

  claim if action is :give and (old @larder).carried_by(:you) is not none {
    taker is some(who) and larder.has_fed(old @larder, @larder, :you, who)
  }

  if action is not :dig { @stand_up(:you) }
  match action {
    :walk(side) => {
      edit player = @band[Int(Who.you)]
      player.at = player.at.neighbor(side) else panic("walking off the edge is refused")
    }
    :look | :call => {}
    :bolt => @bolt(:you, hole)
    :dig => @dig(:you)
    :eat => @eat(:you)
    :give => @give(taker else panic("a gift to nobody is refused"))
    :watch =>
      @keep_watch(:you, @land.mound_at(@meerkat(:you).at) else panic("a watch needs a mound"))
  }
}

fn World.stand_up(edit self, who: Who) {
  proved require @meerkat(who).is_alive()

  edit meerkat = @band[Int(who)]
  if meerkat.posture is :digging { @larder.let_sand_slip(meerkat.at) }
  meerkat.posture = :upright
}

fn World.keep_watch(edit self, who: Who, mound: Mound) {
  proved require @meerkat(who).is_alive()
  proved require @land.mounds.has(mound) and mound.at == @meerkat(who).at

  @band[Int(who)].posture = :watching(mound.blind_sides)
}

// A beetle or a grub is swallowed at once. A scorpion has to be killed first, so it's carried.
fn World.dig(edit self, who: Who) {
  proved require @meerkat(who).is_alive()

  // It takes nothing from any other spot.
  claim every other: Spot {
    other == (old self).meerkat(who).at or larder.leaves_alone(old @larder, @larder, who, other)
  }

  spot = @meerkat(who).at
  @band[Int(who)].posture = :digging
  kind = @larder.dig(who, spot) else return
  player = @meerkat(:you)
  has_beaten_player = who is not :you and player.at == spot and player.posture is :digging

  for edit meerkat in @band {
    if meerkat.at == spot and meerkat.posture is :digging { meerkat.posture = :upright }
  }

  if kind is not :scorpion { _ = @larder.feed(who, who) }
  @events.push(
    if has_beaten_player {
      :got_first(who, kind)
    } else if kind is :scorpion {
      :caught_scorpion(who)
    } else {
      :ate(who, kind)
    }
  )

  if kind is :grub and player.posture is :watching(_) and player.hears(spot) { @owe_favor(who) }
}

fn World.eat(edit self, who: Who) {
  proved require @meerkat(who).is_alive()

  @stand_up(who)
  if @larder.feed(who, who) is some(kind) { @events.push(:ate(who, kind)) }
}

fn World.give(edit self, taker: Who) {
  if @larder.feed(:you, taker) is none { return }
  @events.push(:gave_scorpion(taker))
  @owe_favor(taker)
}
