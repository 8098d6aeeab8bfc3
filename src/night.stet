// What the night costs the band.
part of world

// The night burns what it costs. If the player's belly can't pay for it, she loses a heart.
// Returns how much she lacked.
pub fn World.sleep(edit self, today: Day) -> Size {
  // Only the player loses a heart in the night, and just one, if she goes short.
  claim every who: Who {
    lost = if who is :you and result > 0 { 1 } else { 0 }
    @meerkat(who).hearts == max((old self).meerkat(who).hearts - lost, 0)
  }

  // Each belly pays for the night out of what it had, and what it ate at bedtime.
  claim larder.keeps_meals(old @larder.morsels, @larder.morsels)
  claim every who: Who {
    had = (old @larder).belly(who) + larder.meals_between(old @larder, @larder, who)
    cost = if who is :you { today.supper } else { 35 }
    @larder.belly(who) == max(had - cost, 0) and (who is not :you or result == max(cost - had, 0))
  }

  // The night ends any minding, and keeps every favor.
  claim @minding is none and @owes == old @owes

  // Nobody moves in the night, and no time passes.
  claim @beat == old @beat
  claim every who: Who {
    was = (old self).meerkat(who)
    now = @meerkat(who)
    now.at == was.at and (now.posture == was.posture or (who is :you and now.posture is :lost))
  }

  @minding = none

  // A scorpion that's still being carried is eaten at bedtime.
  for meerkat in @band {
    if meerkat.is_alive() { _ = @larder.feed(meerkat.who, meerkat.who) }
  }

  shortfall = max(today.supper - @larder.belly(:you), 0)
  if shortfall > 0 { @band[Int(Who.you)].lose_heart() }
  for who in Who.all { @larder.burn(who, today.night_cost(who)) }
  shortfall
}
