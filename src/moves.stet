// What the player can do with a beat, and why she sometimes can't.
part of world

// What the player does with one beat.
pub type Action = walk(Side) | look | dig | eat | give | watch | bolt | call

// Why the player can't do something. A refused action takes no time.
pub table Refusal | message: Str {
  edge            | "That's the end of the band's range."
  nothing_buried  | "Nothing is buried here. Stand on • § or ∞ to dig."
  mouth_full      | "There's a scorpion in your mouth. Eat it or give it away first."
  not_on_mound    | `Stand on a mound /\ to keep watch.`
  no_scorpion     | "You aren't carrying a scorpion."
  nobody_near     | "Get within two steps of a companion to give it your scorpion."
}

pub fn World.refusal(self, action: Action) -> Refusal? {
  player = @meerkat(:you)
  has_scorpion = @larder.carried_by(:you) is not none
  match action {
    :walk(side) if player.at.neighbor(side) is none => :edge
    :dig if has_scorpion => :mouth_full
    :dig if @larder.buried_at(player.at) is none => :nothing_buried
    :eat | :give if not has_scorpion => :no_scorpion
    :give if @gift_taker() is none => :nobody_near
    :watch if @land.mound_at(player.at) is none => :not_on_mound
    else => none
  }
}

fn World.move_player(edit self, action: Action, taker: Who?, hole: Spot?) {
  proved require @meerkat(:you).is_alive()

  claim harms_nobody(old @band, @band)
  claim larder.only_meals(old @larder, @larder)
  claim if (old @events).is_empty() { @tells_digger_of_no_loss() }
  claim starts_no_companion_digging(old @band, @band)
  claim larder.digs_up_only_for(old @larder, @larder, :you)
  claim keeps_favors(old @owes, @owes)
  claim if action is :bolt and hole is some(goal) {
    has_bolted((old self).meerkat(:you).at, @meerkat(:you).at, goal)
  }

  claim if action is :call { @owes == old @owes and @meerkat(:you).posture is :upright }
  claim if action is :call {
    every who: Who { @meerkat(who).at == (old self).meerkat(who).at }
  }

  claim if action is :give and (old @larder).carried_by(:you) is not none {
    taker is some(who) and larder.has_fed(old @larder, @larder, :you, who)
  }

  if action is not :dig { @stand_up(:you) }
  match action {
    :walk(side) => {
      edit player = @band[Int(Who.you)]
      player.at = player.at.neighbor(side) else panic("walking off the edge is refused")
    }
    :look | :call => {}
    :bolt => @bolt(:you, hole)
    :dig => @dig(:you)
    :eat => @eat(:you)
    :give => @give(taker else panic("a gift to nobody is refused"))
    :watch =>
      @keep_watch(:you, @land.mound_at(@meerkat(:you).at) else panic("a watch needs a mound"))
  }
}

// The rest of this file defines the terms that the claims use.

// She has gone 2 steps at most, and is 2 steps nearer to the goal, or there.
pub spec fn has_bolted(from: Spot, to: Spot, goal: Spot) -> Bool {
  from.steps_to(to) <= 2 and to.steps_to(goal) == max(from.steps_to(goal) - 2, 0)
}
