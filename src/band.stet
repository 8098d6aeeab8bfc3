// The meerkats, and what each of them can see and hear.
import ./duty { Job }
import ./land { Side, Spot }

pub table Who | title: Str {
  you         | "You"
  bibi        | "Bibi"
  kito        | "Kito"
  moss        | "Moss"
  zuri        | "Zuri"
}

pub const size = 5
pub const companions: [Who; 4] = [:bibi, :kito, :moss, :zuri]

// The grass is tall, so nobody sees far from the ground.
pub const ground_sight = 4
pub const mound_sight = 11
pub const earshot = 14

pub const full_hearts = 3

pub type Posture = upright | digging | watching(blind_sides: List<Side>) | lost

pub data Meerkat {
  who: Who,
  at: Spot,
  posture: Posture = :upright,
  job: Job = :forage,
  // The beats for which a companion will still hide, whatever its job.
  fright: Size = 0,
  hearts: Size = full_hearts,
}

pub fn Meerkat.is_alive(self) -> Bool { @posture is not :lost }

pub fn Meerkat.lose_heart(edit self) {
  if @hearts > 0 { @hearts -= 1 }
  if @hearts == 0 { @posture = :lost }
}

// This is worded from the compass, apart from the geometry that the game runs.
pub spec fn is_behind_thorns(side: Side, right: Int, down: Int) -> Bool {
  match side {
    :north => down < 0 and down <= right <= -down
    :south => down > 0 and -down <= right <= down
    :west => right < 0 and right <= down <= -right
    :east => right > 0 and -right <= down <= right
  }
}

spec fn is_in_sentry_view(blind_sides: [Side], right: Int, down: Int) -> Bool {
  right * right + down * down <= 11 * 11
    and every side in blind_sides { not is_behind_thorns(side, right, down) }
}

pub spec fn is_in_view(meerkat: Meerkat, spot: Spot) -> Bool {
  right = spot.x - meerkat.at.x
  down = spot.y - meerkat.at.y
  match meerkat.posture {
    :digging | :lost => false
    :upright => right * right + down * down <= 4 * 4
    :watching(blind_sides) => is_in_sentry_view(blind_sides, right, down)
  }
}

pub fn Meerkat.sees(self, spot: Spot) -> Bool {
  claim result == is_in_view(self, spot)

  match @posture {
    :digging | :lost => false
    :upright => @at.is_within(ground_sight, spot)
    :watching(blind_sides) => sentry_sees(@at, blind_sides, spot)
  }
}

// Says whether anyone on watch at `post`, a mound with those blind sides, would see that spot.
pub fn sentry_sees(post: Spot, blind_sides: [Side], spot: Spot) -> Bool {
  claim result == is_in_sentry_view(blind_sides, spot.x - post.x, spot.y - post.y)

  post.is_within(mound_sight, spot) and not blind_sides.any(side => post.has_on_side(side, spot))
}

// Ears work in any posture.
pub fn Meerkat.hears(self, spot: Spot) -> Bool { @at.is_within(earshot, spot) }

pub fn Meerkat.hears_peeping_of(self, other: Meerkat) -> Bool {
  other.who != @who and other.posture is :watching(_) and @hears(other.at)
}

// Returns the nearest sentry whose peeping the listener can hear.
pub fn peeper(meerkats: [Meerkat], listener: Meerkat) -> Meerkat? {
  // **The peeping never lies.**
  claim (result is not none) == meerkats.any(other => is_heard_on_watch(other, listener))
  claim if result is some(sentry) { meerkats.has(sentry) and is_heard_on_watch(sentry, listener) }
  claim if result is some(sentry) {
    every other in meerkats {
      if is_heard_on_watch(other, listener) {
        listener.at.steps_to(sentry.at) <= listener.at.steps_to(other.at)
      }
    }
  }

  meerkats
    .filter(other => listener.hears_peeping_of(other))
    .min_by(sentry => listener.at.steps_to(sentry.at))
}

pub spec fn is_in_earshot(listener: Meerkat, caller: Meerkat) -> Bool {
  right = caller.at.x - listener.at.x
  down = caller.at.y - listener.at.y
  right * right + down * down <= 14 * 14
}

pub spec fn is_heard_on_watch(other: Meerkat, listener: Meerkat) -> Bool {
  other.who != listener.who and other.posture is :watching(_) and is_in_earshot(listener, other)
}
