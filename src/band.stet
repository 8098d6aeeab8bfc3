// The meerkats.
import ./land { Spot }

pub table Who | title: Str {
  you         | "You"
  bibi        | "Bibi"
  kito        | "Kito"
  moss        | "Moss"
  zuri        | "Zuri"
}

pub const size = 5

pub type Posture = upright | digging

pub data Meerkat { who: Who, at: Spot, posture: Posture = :upright }
