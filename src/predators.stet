// The hunters, how they move, and the alarms that they set off.
import ./band { Meerkat, Who }
import ./land { Land, Spot }

// Speeds are in steps to a beat. A meerkat walks at 1, and bolts at 2.
pub table Species | title: Str | stalking_speed: Size | charging_speed: Size {
  jackal          | "Jackal"   | 1                    | 3
  eagle           | "Eagle"    | 2                    | 4
}

// A predator stalks until it's barked at. Then it makes one rush, and gives up.
pub type Mood = stalking | charging | leaving

const stalking_beats = 30
const charging_beats = 4

pub data Predator {
  species: Species,
  at: Spot,
  came_from: Spot,
  mood: Mood = :stalking,
  patience: Size = stalking_beats,
}

pub fn Predator.is_hunting(self) -> Bool { @mood is not :leaving }

pub fn Predator.has_gone(self) -> Bool { @mood is :leaving and @at == @came_from }

pub fn Predator.call_out(edit self) {
  if @mood is :stalking { (@mood, @patience) = (:charging, charging_beats) }
}

// A predator would walk this much farther for prey that has its head in a hole.
const digger_appeal = 8

fn Predator.prey(self, ground: Land, meerkats: [Meerkat]) -> Meerkat? {
  meerkats
    .filter(meerkat => meerkat.is_alive() and not ground.holes.has(meerkat.at))
    .min_by(meerkat => {
      @at.steps_to(meerkat.at) - if meerkat.posture is :digging { digger_appeal } else { 0 }
    })
}

// Moves for one beat, and returns the meerkat that it reaches, if any.
pub fn Predator.hunt(edit self, ground: Land, meerkats: [Meerkat]) -> Who? {
  // **Holes are safe.** It strikes only a living meerkat that's out in the open, where it has got
  // to.
  claim if result is some(who) {
    any victim in meerkats {
      victim.who == who and victim.is_alive() and victim.at == @at and not ground.holes.has(@at)
    }
  }

  if @patience == 0 { @mood = :leaving }
  if @mood is :leaving {
    @at = @at.toward(@came_from, @species.charging_speed)
    return none
  }

  @patience -= 1
  prey = try @prey(ground, meerkats)
  speed = if @mood is :charging { @species.charging_speed } else { @species.stalking_speed }
  @at = @at.toward(prey.at, speed)
  if @at != prey.at { return none }

  @mood = :leaving
  prey.who
}

// A meerkat's call about a hunter. It's a bark, unless `World.is_soft` makes it a soft call.
pub data Alarm { caller: Meerkat, predator: Predator }

// Whoever sees a hunter calls it. From the ground that's often too late.
pub fn alarms(meerkats: [Meerkat], prowlers: [Predator]) -> List<Alarm> {
  // **No false alarms.**
  claim every alarm in result {
    meerkats.has(alarm.caller)
      and prowlers.has(alarm.predator)
      and alarm.predator.mood is not :leaving
      and band.is_in_view(alarm.caller, alarm.predator.at)
  }

  // Nobody keeps quiet about a hunter that's in view.
  claim every caller in meerkats {
    every predator in prowlers {
      if predator.mood is not :leaving and band.is_in_view(caller, predator.at) {
        result.has(Alarm { caller, predator })
      }
    }
  }

  meerkats.flat_map(caller => {
    prowlers
      .filter(predator => predator.is_hunting() and caller.sees(predator.at))
      .map(predator => Alarm { caller, predator })
  })
}
