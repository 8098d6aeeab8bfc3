// The five days until the rain, and the nights between them.
import ./band { Who }

// `supper` is what the player's belly must hold at dusk, and `lull` is the average number of beats
// between predators.
pub table Day | supper: Size | lull: Size | omen: Str {
  first       | 50           | 50         | "Bibi woke up full. Listen for her peeping."
  second      | 60           | 44         | "The nights are getting colder."
  third       | 70           | 38         | "The waterhole has dried, and the jackals are bold."
  fourth      | 80           | 32         | "The eagles have chicks to feed."
  fifth       | 90           | 26         | "Clouds are heaping up in the north. One more day."
}

pub const day_beats = 180
pub const first_bellies: [Size; band.size] = [30, 75, 50, 40, 30]

// The companions sleep in a heap, while the player lies by the draft to shelter the pups.
const companion_supper = 35

pub fn Day.number(self) -> Int { Int(self) + 1 }

pub fn Day.next(self) -> Day? { Day.all.get(Int(self) + 1) }

pub fn Day.night_cost(self, who: Who) -> Size {
  if who is :you { @supper } else { companion_supper }
}
