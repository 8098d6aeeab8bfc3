// What a companion dares to dig, and that it never paces or idles on the way.
import ./game { Game }
import ./trails { follow }

fn first_day(seed: u32) -> World { game.world_of(Game.new(seed)) }

// A day's own ground and food, with everyone anywhere, and anything from starving to stuffed.
fn scattered_scene(edit rng: Rng, lull: Size) -> World {
  var bellies: [Size; band.size] = [0; band.size]
  for edit belly in bellies { belly = rng.below(95) }
  var day = World.new(random.new(rng.below(1 << 32)), bellies, lull)
  for edit meerkat in day.band {
    meerkat.at = at(rng.below(land.width), rng.below(land.height))
  }

  day
}

// Finds out by putting Bibi there. A sentry that she can't hear from where she is doesn't count.
fn World.would_bibi_dig(self, morsel: Morsel) -> Bool {
  var trial = copy self
  for edit other in trial.band {
    if other.posture is :watching(_) and not @meerkat(:bibi).hears(other.at) {
      other.posture = :upright
    }
  }

  trial.larder = Larder.new([(morsel.kind, morsel.at)], [@larder.belly(:bibi); band.size])
  trial.member(:bibi).at = morsel.at
  trial.move_companion(:bibi)
  trial.meerkat(:bibi).posture is :digging
}

test "only a sentry in earshot makes a companion dare to dig deep" {
  (grub, scoops) = each((at(21, 5), 1), (at(22, 5), 0))
  var day = watched_scene(grub, :eagle, from: at(0, 16))
  day.prowlers.clear()
  day.member(:you).at = at(7, 4)
  day.member(:kito) = Meerkat { who: :kito, at: grub }
  day.play(:look)
  expect day.sentries() == [:bibi] and day.larder.buried_at(grub)?.dug == scoops
}

// ---- At the edge of a sentry's earshot

test "a hungry companion at the edge of a sentry's earshot finds a dig, and doesn't pace" {
  var day = first_day(90)
  trails = follow(edit day, :look, 56)
  trails.expect_no_pacing()
  expect trails.digs_of(:zuri).any(time => 150 <= time <= 166)
}

test "a well-fed companion at the edge of the player's earshot finds a dig, and doesn't pace" {
  var day = first_day(100)
  day.play(:walk(:east))
  for _ in 0..4 {
    day.play(:walk(:east))
    day.play(:walk(:north))
  }

  trails = follow(edit day, :watch, 171)
  trails.expect_no_pacing()
  expect trails.digs_of(:moss).any(time => 130 <= time <= 146)
}

// The player keeps watch. Zuri is at the edge of the player's earshot, Moss is inside it, and the
// grubs are beyond it.
test "a companion that's well inside earshot doesn't pace in step with one at its edge" {
  food: List<(Kind, Spot)> = [(:beetle, at(16, 12)), (:grub, at(21, 11)), (:grub, at(23, 11))]
  var day = scene(food, bellies(you: 111, bibi: 44, kito: 95, moss: 21, zuri: 63))
  day.land.mounds = [at(8, 4), at(20, 11)].map(spot => Mound { at: spot, blind_sides: [] })
  day.member(:you).at = at(8, 4)
  day.member(:bibi).at = at(8, 4)
  day.member(:kito).at = at(12, 8)
  day.member(:moss).at = at(18, 11)
  day.member(:zuri).at = at(20, 11)
  day.member(:zuri).job = :guard
  trails = follow(edit day, :watch, 20)
  trails.expect_no_pacing()
  expect not trails.digs_of(:moss).is_empty()
}

// Moss is well fed, and near the edge of Kito's earshot. The food is beyond it.
test "a well-fed companion doesn't set out for a mound and for food by turns" {
  var day = scene([(:beetle, at(23, 10)), (:grub, at(22, 13))], bellies(you: 0, kito: 76, moss: 78))
  day.land.mounds = [at(8, 11), at(19, 11)].map(spot => Mound { at: spot, blind_sides: [] })
  day.member(:you).at = land.middle
  day.member(:moss).at = at(21, 11)
  _ = day.post(:kito)
  follow(edit day, :look, 40).expect_no_pacing()
  expect day.meerkat(:moss).job is :forage and day.meerkat(:moss).at.steps_to(land.middle) == 3
}

test "on its way to a grub in earshot, a companion doesn't cut a corner that's out of it" {
  var day = scene([(:grub, at(20, 1))])
  day.land.mounds[0] = Mound { at: at(7, 6), blind_sides: [] }
  day.member(:you).at = at(7, 6)
  day.member(:bibi).at = at(19, 0)
  day.play(:watch)
  expect day.meerkat(:bibi).at == at(19, 1)
  expect not follow(edit day, :watch, 2).digs_of(:bibi).is_empty()
}

// ---- In each other's way

test "two companions don't keep turning back as each crosses the other's morsel" {
  var day = scene([(:beetle, at(16, 8)), (:grub, at(14, 8))], bellies(bibi: 5))
  day.member(:bibi).at = at(16, 8)
  day.member(:kito).at = at(13, 8)
  day.member(:you).at = at(5, 8)
  trails = follow(edit day, :look, 12)
  trails.expect_no_pacing()
  expect not trails.digs_of(each(Who.bibi, Who.kito)).is_empty()
}

// Two companions and two morsels are on one row, with nobody on watch.
test "however two companions get in each other's way, neither paces" {
  set_time_limit(120s)
  (west, east, gap) = (each(Kind.all), each(Kind.all), each(1..=3))
  food = [(west, at(14, 8)), (east, at(14 + gap, 8))]
  row = scene(food, bellies(bibi: each(5, 30), kito: each(5, 30)))
  for bibi in 12..20 {
    for kito in 12..20 {
      var day = copy row
      day.member(:bibi).at = at(bibi, 8)
      day.member(:kito).at = at(kito, 8)
      follow(edit day, :look, 14).expect_no_pacing()
    }
  }
}

// ---- On any ground

test "nobody paces while the player waits out a first day in the burrow" {
  set_time_limit(120s)
  for seed in 0..500 {
    var day = first_day(u32(seed))
    follow(edit day, :look, season.day_beats).expect_no_pacing()
  }
}

test "wherever the band is, nobody paces while the player waits or keeps watch" (seed: u32) {
  set_time_limit(120s)
  var rng = random.new(seed), day = scattered_scene(edit rng, lull: each(30, 1000))
  action = each(Action.look, Action.watch)
  if action is :watch { day.member(:you).at = day.land.mounds[rng.below(4)].at }
  follow(edit day, action, season.day_beats).expect_no_pacing()
}

// Only Bibi takes her turns, among up to two sentries, and nobody's belly burns.
test "left to itself, a companion never comes back to a spot, or idles near food that it would dig" (
  seed: u32,
) {
  set_time_limit(120s)
  var rng = random.new(seed)
  for _ in 0..20 {
    var day = scattered_scene(edit rng, lull: 1000)
    for who in rng.sample([Who.you, :kito], rng.below(3)) {
      day.land.mounds.swap(0, rng.below(4))
      _ = day.post(who)
    }

    var trail = List<Spot>()
    while trail.last() != day.meerkat(:bibi).at {
      expect not trail.has(day.meerkat(:bibi).at)
      trail.push(day.meerkat(:bibi).at)
      day.move_companion(:bibi)
    }

    bibi = day.meerkat(:bibi)
    if bibi.posture is not :upright { continue }

    for morsel in day.larder.morsels.filter(morsel => bibi.at.is_within(8, morsel.at)) {
      is_taken = day.band.any(other => other.who is not :bibi and other.at == morsel.at)
      expect is_taken or not day.would_bibi_dig(morsel)
    }
  }
}
