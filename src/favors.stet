// How the player earns a favor, and the minding that she can call for in return.
part of world

// This counts the beat of the call.
pub const minding_beats = 40

// `beats_left` counts the beat that has just been played.
pub data Minding { who: Who, post: Mound, beats_left: Size }

// What comes of a call. In all but the first case, nobody answers.
pub type Reply =
  | will_mind(Who, post: Mound)
  | already_minding(Who)
  | no_mound_sees
  | no_debtor
  | too_hungry(Who)
  | too_near_dusk(Who)

// The living companions that owe her a favor, in the roster's order.
pub fn World.debtors(self) -> List<Who> {
  band.companions.filter(who => @owes[Int(who)] and @meerkat(who).is_alive())
}

// The player earns a favor from a companion that she gives a scorpion, or that eats a grub in
// earshot of her watch. Returns the companion that this event puts in her debt, if any.
fn World.debtor_for(self, event: Event) -> Who? {
  player = @meerkat(:you)
  match event {
    :gave_scorpion(who) => who
    :ate(who, :grub) if player.posture is :watching(_) and player.hears(@meerkat(who).at) => who
    else => none
  }
}

// A companion owes one favor at most.
fn World.earn_favor(edit self, event: Event) {
  who = @debtor_for(event) else return
  if @owes[Int(who)] { return }
  @owes[Int(who)] = true
  @events.push(:owes_favor(who))
}

// Returns the post of a companion that's minding her, and none for any other.
fn World.minder_post(self, who: Who) -> Mound? {
  if @minding is some(minding) and minding.who == who { minding.post } else { none }
}

fn World.reply(self) -> Reply {
  // A minder is found just when she has none, a mound sees her, and a debtor can come.
  claim (result is :will_mind(_, _) | :too_near_dusk(_))
    == (@minding is none
      and (any mound in @land.mounds { overlooks(mound, @meerkat(:you).at) })
      and (any who: Who { @can_answer(who) }))

  // It's the fullest of those.
  claim if result is :will_mind(minder, _) | :too_near_dusk(minder) { @is_first_to_answer(minder) }

  // Its post sees her, and no other mound that does is nearer to it.
  claim if result is :will_mind(minder, post) {
    (from, spot) = (@meerkat(minder).at, @meerkat(:you).at)
    @land.mounds.has(post) and overlooks(post, spot) and every mound in @land.mounds {
      if overlooks(mound, spot) { from.steps_to(post.at) <= from.steps_to(mound.at) }
    }
  }

  // It answers just if that's fewer steps away than the day has beats left.
  claim if result is :will_mind(minder, post) {
    @meerkat(minder).at.steps_to(post.at) < 180 - @beat
  }

  claim if result is :too_near_dusk(minder) {
    every mound in @land.mounds {
      if overlooks(mound, @meerkat(:you).at) {
        @meerkat(minder).at.steps_to(mound.at) >= 180 - @beat
      }
    }
  }

  // **One that's called too hungry to watch wouldn't watch,** even with nobody else on watch.
  claim if result is :too_hungry(who) {
    duty.choose_job(@meerkat(who).job, @larder.belly(who), false) is :forage
  }

  if @minding is some(minding) { return :already_minding(minding.who) }

  player = @meerkat(:you)
  lookouts = @land.mounds.filter(mound => band.sentry_sees(mound.at, mound.blind_sides, player.at))
  if lookouts.is_empty() { return :no_mound_sees }

  debtors = @debtors().filter(who => player.hears(@meerkat(who).at))
  fullest = debtors.max_by(who => @larder.belly(who)) else return :no_debtor
  minder = debtors
      .filter(who => duty.can_mind(@meerkat(who).job, @larder.belly(who)))
      .max_by(who => @larder.belly(who))
    else return :too_hungry(fullest)
  prove every who: Who {
    if @can_answer(who) { debtors.has(who) }
  }

  from = @meerkat(minder).at
  post = lookouts.min_by(mound => (from.steps_to(mound.at), mound.at.y, mound.at.x))
    else panic("a mound sees her")

  // With just as many steps as beats, its watch would begin as the day ended.
  if from.steps_to(post.at) >= @beats_left() { return :too_near_dusk(minder) }
  :will_mind(minder, post)
}

// The minder becomes a guard at its own turn, later in this beat.
fn World.call(edit self) {
  claim if (old self).reply() is :will_mind(who, post) {
    @minding == Minding { who, post, beats_left: 40 } and every other: Who {
      @owes[Int(other)] == (other != who and (old @owes)[Int(other)])
    }
  } else {
    @minding == old @minding and @owes == old @owes
  }

  reply = @reply()
  if reply is :will_mind(who, post) {
    @owes[Int(who)] = false
    @minding = Minding { who, post, beats_left: minding_beats }
  }

  @events.push(:called(reply))
}

// Counts a beat off the minding, and ends it if its time is up or the minder is hungry.
fn World.count_down_minding(edit self) {
  minding = @minding else return
  goes_on = minding.beats_left > 1 and @larder.belly(minding.who) > duty.hungry
  @minding = if goes_on { Minding { ..minding, beats_left: minding.beats_left - 1 } } else { none }
}

// The rest of this file defines the terms that the claims use.

spec fn keeps_favors(before: [Bool; band.size], after: [Bool; band.size]) -> Bool {
  every i in 0..band.size { after[i] or not before[i] }
}

// This is worded from the compass, apart from the geometry that the game runs.
spec fn overlooks(mound: Mound, spot: Spot) -> Bool {
  right = spot.x - mound.at.x
  down = spot.y - mound.at.y
  right * right + down * down <= 11 * 11 and is_clear(mound, spot)
}

spec fn World.can_answer(self, who: Who) -> Bool {
  meerkat = @meerkat(who)
  belly = @larder.belly(who)
  who is not :you
    and @owes[Int(who)]
    and meerkat.posture is not :lost
    and band.is_in_earshot(@meerkat(:you), meerkat)
    and (belly >= 60 or (meerkat.job is :guard and belly > 45))
}

// No debtor that can come is fuller than this one.
spec fn World.is_first_to_answer(self, who: Who) -> Bool {
  @can_answer(who) and every other: Who {
    if @can_answer(other) { @larder.belly(other) <= @larder.belly(who) }
  }
}

// Over a beat, a minding either counts down, or is new and has used up its own minder's favor.
spec fn is_paid_for(before: World, after: World, action: Action) -> Bool {
  now = after.minding else return true
  is_new = action is :call
    and now.beats_left == 40
    and before.owes[Int(now.who)]
    and not after.owes[Int(now.who)]
  goes_on = before.minding is some(was)
    and now.who == was.who
    and now.post == was.post
    and 1 <= now.beats_left == was.beats_left - 1
  is_new or goes_on
}

// A minder whose favor is spent on this beat has time to walk to its post from where it stood, and
// to watch there.
spec fn is_called_in_time(before: World, after: World) -> Bool {
  now = after.minding else return true
  has_paid = before.owes[Int(now.who)] and not after.owes[Int(now.who)]
  not has_paid or before.meerkat(now.who).at.steps_to(now.post.at) < 180 - after.beat
}

// Over a beat, a favor goes only in a call that makes that companion her minder, though a predator
// may take it straight away.
spec fn spends_favors_on_minding(before: World, after: World, action: Action) -> Bool {
  every who: Who {
    if before.owes[Int(who)] and not after.owes[Int(who)] {
      action is :call and match after.minding {
        some(minding) => minding.who == who and minding.beats_left == 40
        none => after.meerkat(who).posture is :lost
      }
    }
  }
}
