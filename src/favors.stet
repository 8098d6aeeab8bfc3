// What the companions owe the player, and the minding that she can call for in return.
part of world

// This counts the beat of the call.
pub const minding_beats = 40

// `beats_left` counts the beat that has just been played.
pub data Minding { who: Who, post: Mound, beats_left: Size }

// What comes of a call. In all but the first case, nobody answers.
pub type Reply =
  | will_mind(Who, post: Mound)
  | already_minding(Who)
  | no_mound_sees
  | no_debtor
  | too_hungry(Who)

// The living companions that owe her a favor, in the roster's order.
pub fn World.debtors(self) -> List<Who> {
  band.companions.filter(who => @owes[Int(who)] and @meerkat(who).is_alive())
}

// A companion owes one favor at most.
fn World.owe_favor(edit self, who: Who) {
  if @owes[Int(who)] { return }
  @owes[Int(who)] = true
  @events.push(:owes_favor(who))
}

// Returns the post of a companion that's minding her, and none for any other.
fn World.minder_post(self, who: Who) -> Mound? {
  if @minding is some(minding) and minding.who == who { minding.post } else { none }
}

fn World.reply(self) -> Reply {
  if @minding is some(minding) { return :already_minding(minding.who) }

  player = @meerkat(:you)
  lookouts = @land.mounds.filter(mound => {
    Meerkat { ..player, at: mound.at, posture: :watching(mound.blind_sides) }.sees(player.at)
  })

  if lookouts.is_empty() { return :no_mound_sees }

  debtors = @debtors().filter(who => player.hears(@meerkat(who).at))
  fullest = debtors.max_by(who => @larder.belly(who)) else return :no_debtor
  minder = debtors
      .filter(who => duty.can_mind(@larder.belly(who), @meerkat(who).posture is :watching(_)))
      .max_by(who => @larder.belly(who))
    else return :too_hungry(fullest)
  from = @meerkat(minder).at
  post = lookouts.min_by(mound => (from.steps_to(mound.at), mound.at.y, mound.at.x))
  :will_mind(minder, post: post else panic("a mound sees her"))
}

// The minder becomes a guard at its own turn, later in this beat.
fn World.call(edit self) {
  reply = @reply()
  if reply is :will_mind(who, post) {
    @owes[Int(who)] = false
    @minding = Minding { who, post, beats_left: minding_beats }
  }

  @events.push(:called(reply))
}

// Counts a beat off the minding, and ends it if its time is up or the minder is hungry.
fn World.count_down_minding(edit self) {
  minding = @minding else return
  goes_on = minding.beats_left > 1 and @larder.belly(minding.who) > duty.hungry
  @minding = if goes_on { Minding { ..minding, beats_left: minding.beats_left - 1 } } else { none }
}
