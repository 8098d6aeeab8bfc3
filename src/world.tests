import arrays
import random
import ./hearing { Bark, SoftCall }
import ./news
import ./game { Game }
import ./trails { follow }

fn at(x: Int, y: Int) -> Spot { Spot { x, y } }

// These three list something for each meerkat, in the order of `Who`.
pub fn bellies(
  you: Size = 30,
  bibi: Size = 30,
  kito: Size = 30,
  moss: Size = 30,
  zuri: Size = 30,
) -> [Size; band.size] {
  [you, bibi, kito, moss, zuri]
}

pub fn hearts(
  you: Size = 3,
  bibi: Size = 3,
  kito: Size = 3,
  moss: Size = 3,
  zuri: Size = 3,
) -> [Size; band.size] {
  [you, bibi, kito, moss, zuri]
}

pub fn debts(debtors: [Who]) -> [Bool; band.size] { arrays.map(Who.all, who => debtors.has(who)) }

// A meerkat that a test can change.
fn World.member(self, who: Who) -> edit Meerkat { @band[Int(who)] }

fn World.kill(edit self, who: Who) {
  while @meerkat(who).is_alive() { @member(who).lose_heart() }
}

// A day with only this food, and the player at (10, 8). The others are too far off to smell it.
fn scene(food: [(Kind, Spot)], bellies: [Size; band.size] = [30; band.size]) -> World {
  var day = World.new(random.new(1), bellies, lull: 1000)
  day.larder = Larder.new(food, bellies)
  for edit meerkat in day.band { meerkat.at = at(26, 0) }
  day.member(:you).at = at(10, 8)
  day
}

fn World.repeat(edit self, action: Action, beats: Int) {
  for _ in 0..beats { @play(action) }
}

test "a grub takes a long dig, and is eaten as it comes up" {
  var day = scene([(:grub, at(10, 8))])
  day.repeat(:dig, 14)
  expect day.meerkat(:you).posture is :digging and day.larder.belly(:you) == 26
  day.play(:dig)
  expect day.meerkat(:you).posture is :upright and day.larder.belly(:you) == 61
  expect day.play(:dig) fails :nothing_buried
}

test "looking up costs some of the dig" {
  var day = scene([(:grub, at(10, 8))])
  day.repeat(:dig, 6)
  day.repeat(:look, 2)
  expect day.larder.buried_at(at(10, 8))?.dug == 2
}

test "a scorpion is carried until it's eaten, and stops you digging" {
  var day = scene([(:scorpion, at(10, 8)), (:beetle, at(11, 8))])
  expect day.play(:eat) fails :no_scorpion
  day.repeat(:dig, 6)
  day.play(:walk(:east))
  expect day.play(:dig) fails :mouth_full
  expect day.larder.belly(:you) == 28 and day.beat == 7
  day.play(:eat)
  expect day.larder.belly(:you) == 48
}

test "food is buried only in open sand, one morsel to a spot" (seed: u32) {
  day = World.new(random.new(seed), [30; band.size], lull: 1000)
  spots = day.larder.morsels.map(morsel => morsel.at)
  expect spots.all(spot => day.land.is_open_sand(spot) and spots.count(other => other == spot) == 1)
}

test "you can keep watch only on a mound, and get its blind sides" {
  var day = scene([])
  expect day.play(:watch) fails :not_on_mound
  mound = day.land.mounds[0]
  day.member(:you).at = mound.at
  day.play(:watch)
  expect day.meerkat(:you).posture == :watching(mound.blind_sides)
  day.play(:look)
  expect day.meerkat(:you).posture is :upright
}

fn World.sentries(self) -> List<Who> {
  @band.filter(meerkat => meerkat.posture is :watching(_)).map(meerkat => meerkat.who)
}

// Puts a meerkat on watch on the first mound, and returns where that is.
fn World.post(edit self, who: Who) -> Spot {
  mound = @land.mounds[0]
  @member(who) = Meerkat { who, at: mound.at, posture: :watching(mound.blind_sides), job: :guard }

  mound.at
}

test "a well-fed companion takes the watch, and leaves it as soon as it's hungry" {
  var day = scene([], bellies(kito: 65, moss: 59))
  day.repeat(:look, 20)
  expect day.sentries() == [:kito]
  day.repeat(:look, 39)
  expect day.sentries() == [:kito] and day.larder.belly(:kito) == 46
  day.play(:look)
  expect day.sentries().is_empty()
}

test "when all four volunteer at once, one ends up on watch" {
  var day = scene([], bellies(bibi: 75, kito: 75, moss: 75, zuri: 75))
  day.repeat(:look, 20)
  expect day.sentries().size == 1
  expect day.band.count(meerkat => meerkat.job is :guard) == 1
}

test "taking a shift relieves the sentry" {
  var day = scene([], bellies(bibi: 75))
  post = day.post(:bibi)
  day.member(:you).at = post
  day.play(:watch)
  expect day.sentries() == [:you]
}

test "your shift lets a companion dig deep, and then it takes the next" {
  var day = scene([(:grub, at(9, 8))], bellies(bibi: 40))
  mound = day.land.mounds[0].at
  day.member(:you).at = mound
  day.member(:bibi).at = at(9, 9)
  day.repeat(:look, 3)
  expect day.larder.buried_at(at(9, 8))?.dug == 0

  day.repeat(:watch, 22)
  expect day.larder.morsels[0].fate == :eaten(:bibi)
  day.repeat(:look, 8)
  expect day.sentries() == [:bibi]
}

test "when the whole band digs one hole, one of them eats" {
  var day = scene([(:scorpion, at(10, 8))])
  for edit meerkat in day.band { (meerkat.at, meerkat.posture) = (at(10, 8), :digging) }
  day.repeat(:dig, 2)
  day.play(:eat)
  expect Who.all.map(who => day.larder.belly(who))
    == bellies(you: 49, bibi: 29, kito: 29, moss: 29, zuri: 29)
  expect day.band.all(meerkat => meerkat.posture is :upright)
}

test "a companion on the player's spot goes off to other food, whether her head is up or down" {
  var day = scene([(:scorpion, at(10, 8)), (:beetle, at(13, 8))])
  day.member(:bibi).at = at(10, 8)
  day.repeat(each(:look, :dig), 5)
  expect day.larder.morsels.map(morsel => morsel.fate) == [:buried, :eaten(:bibi)]
}

test "the last scoop wins a morsel of any kind, and the player is told once that she lost" {
  kind = each(Kind.all)
  var day = scene([(kind, at(10, 8))], bellies(bibi: 5))
  for _ in 2..kind.depth { _ = day.larder.dig(:bibi, at(10, 8)) }
  day.member(:bibi) = Meerkat { who: :bibi, at: at(10, 8), posture: :digging }
  day.play(:dig)
  expect news.of_beat(day, :silence, :silence).map(line => copy line.text)
    == ["Bibi gets the {kind.name} first."]
  day.play(:look)
  expect day.larder.morsels[0].fate == :eaten(:bibi)
  expect news.of_beat(day, :silence, :silence).is_empty()
}

test "a hole that the player has walked away from is anyone's, and companions share it" {
  var day = scene([(:scorpion, at(10, 8))])
  day.repeat(:dig, 5)
  day.member(:bibi).at = at(10, 8)
  day.member(:kito).at = at(10, 8)
  day.play(:walk(:east))
  expect day.larder.morsels[0].dug == 3
  day.repeat(:look, 2)
  expect day.events == [:caught_scorpion(:bibi)]
}

test "a companion that has lifted its head can't start again where the player stands" {
  var day = scene([(:scorpion, at(10, 8))])
  day.member(:bibi) = Meerkat { who: :bibi, at: at(10, 8), posture: :digging }
  day.play(:look)
  expect day.larder.morsels[0].dug == 1
  day.stand_up(:bibi)
  day.repeat(:look, 10)
  expect day.larder.morsels[0].dug == 0
}

// Bibi watches from (7, 5), blind to the south. The others are gone.
fn watched_scene(grub: Spot, species: Species, from: Spot) -> World {
  var day = scene([(:grub, grub)], bellies(bibi: 75))
  day.member(:you).at = grub
  day.land = Land {
    mounds: [Mound { at: at(7, 5), blind_sides: [:south] }],
    holes: [land.middle, at(7, 4)],
  }

  _ = day.post(:bibi)
  for who in [Who.kito, :moss, :zuri] { day.kill(who) }

  day.prowlers.push(Predator { species, at: from, came_from: from })
  day
}

test "a digger who heeds the sentry's alarm escapes" {
  var day = watched_scene(at(12, 5), each(Species.all), from: at(22, 5))
  while day.alarms().is_empty() { day.play(:dig) }
  expect day.alarms().map(alarm => alarm.caller.who) == [:bibi]
  day.repeat(:bolt, 25)
  expect day.band.map(meerkat => meerkat.hearts) == hearts(kito: 0, moss: 0, zuri: 0)
    and day.prowlers.is_empty()
}

test "a digger who ignores the alarm is struck, once" {
  var day = watched_scene(at(12, 5), each(Species.all), from: at(22, 5))
  day.repeat(:dig, 14)
  expect day.meerkat(:you).hearts == 2
}

test "a bark names the nearest hunter, and which way it lies from the player" {
  var day = watched_scene(at(12, 5), :jackal, from: at(1, 5))
  day.member(:you).posture = :digging
  expect hearing.listen(day) == :bark(Bark { caller: :bibi, species: :jackal, bearing: :west })

  // This one is east of the sentry.
  day.prowlers.push(Predator { species: :eagle, at: at(12, 1), came_from: at(12, 0) })
  expect hearing.listen(day) == :bark(Bark { caller: :bibi, species: :eagle, bearing: :north })
}

test "no alarm comes from the blind side, and the peeping goes on" {
  species = each(Species.all)
  var day = watched_scene(at(7, 9), species, from: at(7, 16))
  while not day.events.has(:wounded(:you, species)) {
    expect day.alarms().is_empty() and day.sentries() == [:bibi]
    day.play(:dig)
  }
}

test "a sentry hides after its alarm, and then goes back to its post" {
  var day = watched_scene(at(12, 5), :eagle, from: at(19, 5))
  day.repeat(:bolt, 6)
  expect day.land.holes.has(day.meerkat(:bibi).at)
  day.repeat(:look, 20)
  expect day.sentries() == [:bibi]
}

test "a companion out of earshot of the alarm takes no fright" {
  var day = watched_scene(at(12, 5), :eagle, from: at(7, 0))
  day.member(:kito) = Meerkat { who: :kito, at: at(21, 5) }
  day.member(:moss) = Meerkat { who: :moss, at: at(22, 5) }
  day.play(:dig)
  expect day.meerkat(:kito).fright > 0 and day.meerkat(:moss).fright == 0
}

test "a companion hides for 5 beats after the last alarm that it hears" {
  var day = watched_scene(at(12, 5), :eagle, from: at(7, 0))
  day.play(:dig)
  day.prowlers.clear()
  for _ in 0..4 {
    day.play(:look)
    expect day.meerkat(:bibi).at == at(7, 4)
  }

  day.play(:look)
  expect day.meerkat(:bibi).at == at(7, 5)
}

test "a meerkat that loses its last heart is gone" {
  var day = watched_scene(at(7, 9), :eagle, from: at(7, 10))
  day.member(:you).hearts = 1
  day.member(:you).posture = :digging
  day.play(:dig)
  expect day.events == [:taken(:you, :eagle)] and not day.meerkat(:you).is_alive()
}

// The player has just dug up a scorpion, at (10, 8).
fn scorpion_scene(bellies: [Size; band.size]) -> World {
  var day = scene([(:scorpion, at(10, 8))], bellies)
  day.repeat(:dig, 6)
  day
}

test "a scorpion buys a shift from a companion that it fills, and feeds only that one" {
  var day = scorpion_scene(bellies(bibi: 50))
  expect day.play(:give) fails :nobody_near
  day.member(:bibi).at = at(10, 6)
  day.play(:give)
  expect Who.all.map(who => day.larder.belly(who))
    == bellies(you: 28, bibi: 68, kito: 28, moss: 28, zuri: 28)
  expect day.play(each(:give, :eat)) fails :no_scorpion
  day.repeat(:look, 8)
  expect day.sentries() == [:bibi]
}

test "a scorpion buys nothing from a companion that's still not well fed" {
  var day = scorpion_scene(bellies(bibi: 40))
  day.member(:bibi).at = at(10, 6)
  day.play(:give)
  expect day.meerkat(:bibi).job is :forage
}

test "a gift goes to the nearest, then to the fullest, and never to the dead" {
  var day = scorpion_scene(bellies(bibi: 20, kito: 40, moss: 50, zuri: 55))
  day.member(:bibi).at = at(9, 8)
  day.member(:kito).at = at(11, 8)
  day.member(:moss).at = at(12, 8)
  day.member(:zuri).at = at(10, 8)
  day.kill(:zuri)
  expect day.gift_taker() == :kito
}

test "a deep dig draws a predator early, unless a sentry is peeping" {
  has_sentry = each(false, true)
  var day = scene([(:grub, at(10, 8))], bellies(bibi: if has_sentry { 75 } else { 30 }))
  day.next_arrival = 45
  if has_sentry { _ = day.post(:bibi) }
  day.repeat(:dig, 5)
  expect day.prowlers.size == if has_sentry { 0 } else { 1 }
  for predator in day.prowlers {
    expect day.band.all(meerkat => meerkat.at.steps_to(predator.at) >= 9)
  }
}

test "a scorpion that's carried at dusk counts toward supper" {
  var day = scorpion_scene(bellies(you: 40))
  expect day.sleep(:first) == 0
  expect day.larder.belly(:you) == 8 and day.meerkat(:you).hearts == 3
}

test "a companion eats its scorpion at dusk too, unless it's gone" {
  (hearts, belly) = each((1, 25), (0, 5))
  var day = scene([(:scorpion, at(26, 0))], bellies(you: 90, bibi: 40, kito: 0, moss: 0, zuri: 0))
  for _ in 0..6 { _ = day.larder.dig(:bibi, at(26, 0)) }
  day.member(:bibi).hearts = hearts + 1
  day.member(:bibi).lose_heart()
  _ = day.sleep(:first)
  expect day.larder.belly(:bibi) == belly
}

test "only a sentry in earshot makes a companion dare to dig deep" {
  (grub, scoops) = each((at(21, 5), 1), (at(22, 5), 0))
  var day = watched_scene(grub, :eagle, from: at(0, 16))
  day.prowlers.clear()
  day.member(:you).at = at(7, 4)
  day.member(:kito) = Meerkat { who: :kito, at: grub }
  day.play(:look)
  expect day.sentries() == [:bibi] and day.larder.buried_at(grub)?.dug == scoops
}

test "a gift doesn't reach three steps" {
  var day = scorpion_scene(bellies(bibi: 50))
  day.member(:bibi).at = at(11, 6)
  expect day.play(:give) fails :nobody_near
}

test "a shallow dig draws no predator" {
  var day = scene([(:scorpion, at(10, 8))])
  day.next_arrival = 45
  day.repeat(:dig, 5)
  expect day.next_arrival == 40
}

test "a predator passes a nearer meerkat for a digger, and its strike lets the sand slip" {
  var day = scene([(:grub, at(10, 8))])
  day.repeat(:dig, 6)
  day.member(:bibi).at = at(10, 11)
  day.prowlers.push(Predator { species: :eagle, at: at(10, 10), came_from: at(10, 16) })
  day.move_predators()
  expect day.events == [:wounded(:you, :eagle)] and day.larder.buried_at(at(10, 8))?.dug == 2
}

test "a predator that's called out rushes for 4 beats, and then leaves" {
  var day = watched_scene(at(7, 4), :jackal, from: at(7, 1))
  for _ in 0..4 {
    day.play(:look)
    expect day.prowlers.map(predator => predator.mood) == [:charging]
  }

  day.play(:look)
  expect day.prowlers.all(predator => predator.mood is :leaving)
}

test "a sentry's gift reaches a companion on her blind side" {
  var day = scorpion_scene(bellies(bibi: 50))
  day.land.mounds[0] = Mound { at: at(10, 8), blind_sides: [:south] }
  day.play(:watch)
  day.member(:bibi).at = at(10, 9)
  day.play(:give)
  expect day.events.has(:gave_scorpion(:bibi))
}

test "a gift goes to the companion that was named, though the beat empties both bellies" {
  var day = scorpion_scene(bellies(bibi: 2, kito: 3))
  day.repeat(:look, 2)
  day.member(:bibi).at = at(9, 8)
  day.member(:kito).at = at(11, 8)
  expect day.gift_taker() == :kito
  day.play(:give)
  expect day.larder.morsels[0].fate == :eaten(:kito)
}

test "a sentry goes back to its post, though the player is beyond another mound" {
  var day = watched_scene(at(20, 5), :eagle, from: at(7, 0))
  day.land.mounds.push(Mound { at: at(19, 5), blind_sides: [:north] })
  day.land.holes[1] = at(8, 5)
  day.play(:look)
  day.prowlers.clear()
  day.repeat(:look, 20)
  expect day.sentries() == [:bibi] and day.meerkat(:bibi).at == at(7, 5)
}

test "wherever the player is, a sentry is back on its own mound as soon as it has hidden" (
  seed: u32,
  player: Spot,
) {
  var day = World.new(random.new(seed), bellies(bibi: 75), lull: 1000)
  for who in [Who.kito, :moss, :zuri] { day.kill(who) }
  day.land.mounds.swap(0, each(0..4))
  day.member(:you).at = player
  post = day.post(:bibi)
  day.prowlers.push(Predator { species: :jackal, at: post, came_from: post })
  day.spread_alarms()
  day.prowlers.clear()
  day.repeat(:look, 5)
  expect day.land.holes.has(day.meerkat(:bibi).at)

  // It takes a beat to climb the mound, and another to start peeping.
  day.repeat(:look, 2)
  expect day.sentries() == [:bibi] and day.meerkat(:bibi).at == post
}

// Bibi minds the player from (7, 5), blind to the south, while she digs at (12, 5).
fn minded_scene(jackal: Spot) -> World {
  var day = watched_scene(at(12, 5), :jackal, from: jackal)
  day.minding = Minding { who: :bibi, post: day.land.mounds[0], beats_left: 30 }
  day.member(:you).posture = :digging
  day
}

test "a soft call leaves the hunter stalking and the minder up, and the others hide" {
  var day = minded_scene(jackal: at(18, 5))
  day.member(:kito) = Meerkat { who: :kito, at: at(13, 12) }
  expect hearing.listen(day)
    == :soft_call(SoftCall { caller: :bibi, species: :jackal, bearing: :east, steps: 6 })
  day.play(:dig)
  expect day.prowlers[0].mood is :stalking and day.sentries() == [:bibi]
  expect day.meerkat(:kito).at == at(13, 10) and day.meerkat(:kito).fright == 4
  expect hearing.listen(day) is :soft_call(SoftCall { steps: 5, .. })

  day.play(:dig)
  expect hearing.listen(day) is :bark(Bark { caller: :bibi, .. })
  day.play(:dig)
  expect day.prowlers[0].mood is :charging and day.sentries().is_empty()
}

test "a minder barks at a hunter within 4 spots of either of us, as sight is measured" {
  expect hearing.listen(minded_scene(each(at(3, 5), at(5, 2), at(16, 5), at(15, 3)))) is :bark(_)
  expect hearing.listen(minded_scene(each(at(2, 5), at(4, 2), at(17, 5), at(16, 4))))
    is :soft_call(_)
}

test "a minder barks at a charging hunter, or if the player is in a hole" {
  var day = minded_scene(jackal: at(1, 5))
  if each(true, false) { day.prowlers[0].call_out() } else { day.member(:you).at = land.middle }
  expect hearing.listen(day) is :bark(Bark { caller: :bibi, .. })
}

test "a minder says nothing of a hunter that it can't see, or that's leaving" {
  var day = minded_scene(jackal: each(at(7, 11), at(19, 5)))
  day.prowlers.push(Predator { species: :eagle, at: at(1, 5), came_from: at(0, 5), mood: :leaving })
  expect hearing.listen(day) == :peep(:bibi)
}

test "of several soft calls she hears the nearest, and any bark drowns them" {
  var day = minded_scene(jackal: at(1, 5))
  day.prowlers.push(Predator { species: :eagle, at: at(12, 0), came_from: at(12, 0) })
  expect hearing.listen(day)
    == :soft_call(SoftCall { caller: :bibi, species: :eagle, bearing: :north, steps: 5 })

  day.member(:kito) = Meerkat { who: :kito, at: at(1, 8) }
  expect hearing.listen(day) == :bark(Bark { caller: :kito, species: :jackal, bearing: :west })
  day.play(:dig)
  expect day.prowlers.map(predator => predator.mood) == [:charging, :stalking]
  expect day.sentries().is_empty()
}

test "a soft call on a minding's last beat sets off no rush, and then the sentry barks" {
  var day = minded_scene(jackal: at(18, 5))
  day.minding = Minding { who: :bibi, post: day.land.mounds[0], beats_left: 1 }
  day.play(:dig)
  expect day.prowlers[0].mood is :stalking and hearing.listen(day) is :bark(_)
}

// This is season 78, as it once stood at "Dusk in 87". The grubs are out of her earshot.
test "a companion that's well inside earshot doesn't pace in step with one at its edge" {
  food: List<(Kind, Spot)> = [(:beetle, at(16, 12)), (:grub, at(21, 11)), (:grub, at(23, 11))]
  var day = scene(food, bellies(you: 111, bibi: 44, kito: 95, moss: 21, zuri: 63))
  day.land.mounds = [at(8, 4), at(20, 11)].map(spot => Mound { at: spot, blind_sides: [] })
  day.member(:you).at = at(8, 4)
  day.member(:bibi).at = at(8, 4)
  day.member(:kito).at = at(12, 8)
  day.member(:moss).at = at(18, 11)
  day.member(:zuri).at = at(20, 11)
  day.member(:zuri).job = :guard
  trails = follow(edit day, :watch, 20)
  trails.expect_no_pacing()
  expect not trails.digs_of(:moss).is_empty()
}

// This is season 164, as it once stood at "Dusk in 66". The food is out of Kito's earshot.
test "a well-fed companion doesn't set out for a mound and for food by turns" {
  var day = scene([(:beetle, at(23, 10)), (:grub, at(22, 13))], bellies(you: 0, kito: 76, moss: 78))
  day.land.mounds = [at(8, 11), at(19, 11)].map(spot => Mound { at: spot, blind_sides: [] })
  day.member(:you).at = land.middle
  day.member(:moss).at = at(21, 11)
  _ = day.post(:kito)
  follow(edit day, :look, 40).expect_no_pacing()
  expect day.meerkat(:moss).job is :forage and day.meerkat(:moss).at.steps_to(land.middle) == 3
}

test "two companions don't keep turning back as each crosses the other's morsel" {
  var day = scene([(:beetle, at(16, 8)), (:grub, at(14, 8))], bellies(bibi: 5))
  day.member(:bibi).at = at(16, 8)
  day.member(:kito).at = at(13, 8)
  day.member(:you).at = at(5, 8)
  trails = follow(edit day, :look, 12)
  trails.expect_no_pacing()
  expect not trails.digs_of(each(Who.bibi, Who.kito)).is_empty()
}

test "on its way to a grub in earshot, a companion doesn't cut a corner that's out of it" {
  var day = scene([(:grub, at(20, 1))])
  day.land.mounds[0] = Mound { at: at(7, 6), blind_sides: [] }
  day.member(:you).at = at(7, 6)
  day.member(:bibi).at = at(19, 0)
  day.play(:watch)
  expect day.meerkat(:bibi).at == at(19, 1)
  expect not follow(edit day, :watch, 2).digs_of(:bibi).is_empty()
}

// A day's own ground and food, with everyone anywhere, and anything from starving to stuffed.
fn scattered_scene(edit rng: Rng, lull: Size) -> World {
  var bellies: [Size; band.size] = [0; band.size]
  for edit belly in bellies { belly = rng.below(95) }
  var day = World.new(random.new(rng.below(1 << 32)), bellies, lull)
  for edit meerkat in day.band {
    meerkat.at = at(rng.below(land.width), rng.below(land.height))
  }

  day
}

test "wherever the band is, nobody paces while the player waits or keeps watch" (seed: u32) {
  set_time_limit(120s)
  var rng = random.new(seed), day = scattered_scene(edit rng, lull: each(30, 1000))
  action = each(Action.look, Action.watch)
  if action is :watch { day.member(:you).at = day.land.mounds[rng.below(4)].at }
  follow(edit day, action, season.day_beats).expect_no_pacing()
}

// Two companions and two morsels are on one row, with nobody on watch.
test "however two companions get in each other's way, neither paces" {
  set_time_limit(120s)
  (west, east, gap) = (each(Kind.all), each(Kind.all), each(1..=3))
  food = [(west, at(14, 8)), (east, at(14 + gap, 8))]
  row = scene(food, bellies(bibi: each(5, 30), kito: each(5, 30)))
  for bibi in 12..20 {
    for kito in 12..20 {
      var day = copy row
      day.member(:bibi).at = at(bibi, 8)
      day.member(:kito).at = at(kito, 8)
      follow(edit day, :look, 14).expect_no_pacing()
    }
  }
}

// Finds out by putting Bibi there. A sentry that she can't hear from where she is doesn't count.
fn World.would_bibi_dig(self, morsel: Morsel) -> Bool {
  var trial = copy self
  for edit other in trial.band {
    if other.posture is :watching(_) and not @meerkat(:bibi).hears(other.at) {
      other.posture = :upright
    }
  }

  trial.larder = Larder.new([(morsel.kind, morsel.at)], [@larder.belly(:bibi); band.size])
  trial.member(:bibi).at = morsel.at
  trial.move_companion(:bibi)
  trial.meerkat(:bibi).posture is :digging
}

// Only Bibi takes her turns, among up to two sentries, and nobody's belly burns.
test "left to itself, a companion never comes back to a spot, or idles near food that it would dig" (
  seed: u32,
) {
  set_time_limit(120s)
  var rng = random.new(seed)
  for _ in 0..20 {
    var day = scattered_scene(edit rng, lull: 1000)
    for who in rng.sample([Who.you, :kito], rng.below(3)) {
      day.land.mounds.swap(0, rng.below(4))
      _ = day.post(who)
    }

    var trail = List<Spot>()
    while trail.last() != day.meerkat(:bibi).at {
      expect not trail.has(day.meerkat(:bibi).at)
      trail.push(day.meerkat(:bibi).at)
      day.move_companion(:bibi)
    }

    bibi = day.meerkat(:bibi)
    if bibi.posture is not :upright { continue }

    for morsel in day.larder.morsels.filter(morsel => bibi.at.is_within(8, morsel.at)) {
      is_taken = day.band.any(other => other.who is not :bibi and other.at == morsel.at)
      expect is_taken or not day.would_bibi_dig(morsel)
    }
  }
}

fn first_day(seed: u32) -> World { game.world_of(Game.new(seed)) }

test "a hungry companion at the edge of a sentry's earshot finds a dig, and doesn't pace" {
  var day = first_day(90)
  trails = follow(edit day, :look, 56)
  trails.expect_no_pacing()
  expect trails.digs_of(:zuri).any(time => 150 <= time <= 166)
}

test "a well-fed companion at the edge of the player's earshot finds a dig, and doesn't pace" {
  var day = first_day(100)
  day.play(:walk(:east))
  for _ in 0..4 {
    day.play(:walk(:east))
    day.play(:walk(:north))
  }

  trails = follow(edit day, :watch, 171)
  trails.expect_no_pacing()
  expect trails.digs_of(:moss).any(time => 130 <= time <= 146)
}

test "nobody paces while the player waits out a first day in the burrow" {
  set_time_limit(120s)
  for seed in 0..500 {
    var day = first_day(u32(seed))
    follow(edit day, :look, season.day_beats).expect_no_pacing()
  }
}
