// How a day begins: fresh ground, fresh food, and the band at its burrow.
part of world

table daily_count(kind: Kind) -> Size {
  :beetle   => 22
  :scorpion => 6
  :grub     => 14
}

fn bury_food(ground: Land, edit rng: Rng) -> List<(Kind, Spot)> {
  var spots = land.all_spots().filter(spot => ground.is_open_sand(spot))
  rng.shuffle(edit spots)
  var buried = List<(Kind, Spot)>()
  for kind in Kind.all {
    for _ in 0..daily_count(kind) { buried.push((kind, spots[buried.size])) }
  }

  buried
}

// Everyone starts at the burrow. Those with no hearts were lost on an earlier day.
pub fn World.new(
  take rng: Rng,
  bellies: [Size; band.size],
  lull: Size,
  hearts: [Size; band.size] = [band.full_hearts; band.size],
  owes: [Bool; band.size] = [false; band.size],
) -> World {
  claim every who: Who { result.meerkat(who).hearts == hearts[Int(who)] }
  claim every who: Who { result.larder.belly(who) == bellies[Int(who)] }
  claim result.is_still()

  ground = Land.new(edit rng)
  food = Larder.new(bury_food(ground, edit rng), bellies)
  var meerkats = [Meerkat { who: :you, at: land.middle }; band.size]
  for index in 0..band.size {
    posture: Posture = if hearts[index] == 0 { :lost } else { :upright }
    meerkats[index] = Meerkat {
      who: Who.all[index],
      at: land.middle,
      posture,
      hearts: hearts[index],
    }
  }

  World { land: ground, larder: food, band: meerkats, owes, lull, next_arrival: lull, rng }
}

// The rest of this file defines the terms that the claims use.

// Nobody is on watch, and nothing hunts.
pub spec fn World.is_still(self) -> Bool {
  @prowlers.is_empty() and every meerkat in @band { meerkat.posture is not :watching(_) }
}
