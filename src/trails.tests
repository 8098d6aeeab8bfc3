// Records what the band does from beat to beat, to catch a companion that paces.
import ./band { Who }
import ./land { Spot }
import ./world { Action, World }

// How things stood after one beat. `spots` is in the order of `Who`.
data Footprints { beats_left: Int, spots: List<Spot>, diggers: List<Who>, is_on_shift: Bool }

pub type Trails { beats: List<Footprints> = [] }

pub fn Trails.new() -> Trails { Trails {} }

// Repeats an action for so many beats, or until the player is gone, and records each of them.
pub fn follow(edit day: World, action: Action, beats: Int) -> Trails {
  var trails = Trails.new()
  while trails.beats.size < beats and day.meerkat(:you).is_alive() {
    day.play(action)
    trails.record(day)
  }

  trails
}

pub fn Trails.record(edit self, day: World) {
  @beats.push(Footprints {
    beats_left: day.beats_left(),
    spots: day.band[..].map(meerkat => meerkat.at),
    diggers: band.companions.filter(who => day.meerkat(who).posture is :digging),
    is_on_shift: day.meerkat(:you).posture is :watching(_),
  })
}

// The "Dusk in" of each beat that this companion spent digging.
pub fn Trails.digs_of(self, who: Who) -> List<Int> {
  @beats.filter(beat => beat.diggers.has(who)).map(beat => beat.beats_left)
}

// No companion goes back and forth between two spots for 10 beats, while the player stays on one
// spot and neither begins nor ends a shift.
pub fn Trails.expect_no_pacing(self) {
  for stay in @beats.chunks_by(beat => (beat.spots[Int(Who.you)], beat.is_on_shift)) {
    for who in band.companions {
      spots = stay.map(beat => beat.spots[Int(who)])
      for end in 10..=spots.size {
        trail = spots[end - 10..end]
        expect trail[0] == trail[1] or trail[2..] != trail[..8]
      }
    }
  }
}
