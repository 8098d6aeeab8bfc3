// Digging up food and eating it, which the player and her companions do alike.
part of world

// A beetle or a grub is swallowed at once. A scorpion has to be killed first, so it's carried.
fn World.dig(edit self, who: Who) {
  proved require @meerkat(who).is_alive()

  // It takes nothing from any other spot.
  claim every other: Spot {
    other == (old self).meerkat(who).at or larder.leaves_alone(old @larder, @larder, who, other)
  }

  spot = @meerkat(who).at
  @band[Int(who)].posture = :digging
  kind = @larder.dig(who, spot) else return
  event = @event_for_find(who, kind)
  for edit meerkat in @band {
    if meerkat.at == spot and meerkat.posture is :digging { meerkat.posture = :upright }
  }

  if kind is not :scorpion { _ = @larder.feed(who, who) }
  @events.push(event)
  @earn_favor(event)
}

// Says what it means that this meerkat has reached its morsel. Ask before the diggers lift their
// heads, since the player has lost a race only if hers is down in the same hole.
fn World.event_for_find(self, who: Who, kind: Kind) -> Event {
  player = @meerkat(:you)
  has_beaten_player =
    who is not :you and player.at == @meerkat(who).at and player.posture is :digging
  if has_beaten_player { return :got_first(who, kind) }
  if kind is :scorpion { :caught_scorpion(who) } else { :ate(who, kind) }
}

fn World.eat(edit self, who: Who) {
  proved require @meerkat(who).is_alive()

  @stand_up(who)
  if @larder.feed(who, who) is some(kind) { @events.push(:ate(who, kind)) }
}

// The rest of this file defines the terms that the claims use.

spec fn is_digging_at(meerkat: Meerkat, spot: Spot) -> Bool {
  meerkat.posture is :digging and meerkat.at == spot
}

// Unless this companion was already digging where the player now stands, it isn't digging there
// now, and hasn't got what was buried there.
spec fn keeps_out_of_her_hole(before: World, after: World, who: Who) -> Bool {
  spot = after.meerkat(:you).at
  is_digging_at(before.meerkat(who), spot)
    or (not is_digging_at(after.meerkat(who), spot)
      and larder.leaves_alone(before.larder, after.larder, who, spot))
}

spec fn starts_no_companion_digging(before: [Meerkat], after: [Meerkat]) -> Bool {
  after.size == before.size and every i in 1..before.size {
    if after[i].posture is :digging { is_digging_at(before[i], after[i].at) }
  }
}

// Losing a morsel ends her dig, so a digger is never told of one.
spec fn World.tells_digger_of_no_loss(self) -> Bool {
  @meerkat(:you).posture is not :digging or every event in @events { event is not :got_first(_, _) }
}
