// The meerkats, and what each of them can see.
import ./land { Spot }

pub table Who | title: Str {
  you         | "You"
  bibi        | "Bibi"
  kito        | "Kito"
  moss        | "Moss"
  zuri        | "Zuri"
}

pub const size = 5

// The grass is tall, so nobody sees far from the ground.
pub const ground_sight = 4

pub type Posture = upright | digging

pub data Meerkat { who: Who, at: Spot, posture: Posture = :upright }

pub fn Meerkat.sees(self, spot: Spot) -> Bool {
  match @posture {
    :digging => false
    :upright => @at.is_within(ground_sight, spot)
  }
}
