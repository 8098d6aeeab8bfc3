// One day on the land, as it really is. It moves on a beat at a time.
import random
import ./land { Land, Side, Spot }

// What the player does with one beat.
pub type Action = walk(Side) | look

pub type World { pub readonly land: Land, pub readonly player: Spot }

pub fn World.new(seed: Int) -> World {
  var rng = random.new(seed)
  World { land: Land.new(edit rng), player: land.middle }
}

pub fn World.play(edit self, action: Action) {
  if action is :walk(side) and @player.neighbor(side) is some(next) { @player = next }
}
