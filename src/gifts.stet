// Giving a scorpion away.
part of world

const gift_steps = 2

// Who would get the player's scorpion: the nearest companion in reach, and of those the fullest,
// since it's the nearest to standing guard.
pub fn World.gift_taker(self) -> Who? {
  claim if result is some(who) { is_in_reach(@meerkat(:you), @meerkat(who)) }

  // Nobody in reach is passed over, except for one that's nearer, or as near and at least as full.
  claim every other in @band {
    from = @meerkat(:you).at
    if is_in_reach(@meerkat(:you), other) {
      result is some(who)
        and (from.steps_to(@meerkat(who).at), -@larder.belly(who))
          <= (from.steps_to(other.at), -@larder.belly(other.who))
    }
  }

  player = @meerkat(:you)
  @band
    .filter(other => other.who is not :you and other.is_alive())
    .filter(other => player.at.steps_to(other.at) <= gift_steps)
    .min_by(other => (player.at.steps_to(other.at), -@larder.belly(other.who)))?.who
}

fn World.give(edit self, taker: Who) {
  if @larder.feed(:you, taker) is none { return }
  event: Event = :gave_scorpion(taker)
  @events.push(event)
  @earn_favor(event)
}

// The rest of this file defines the terms that the claims use.

spec fn is_in_reach(player: Meerkat, other: Meerkat) -> Bool {
  other.who is not :you and other.posture is not :lost and player.at.steps_to(other.at) <= 2
}
