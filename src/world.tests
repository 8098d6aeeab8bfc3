import arrays
import random
import ./news

fn at(x: Int, y: Int) -> Spot { Spot { x, y } }

// These three list something for each meerkat, in the order of `Who`.
pub fn bellies(
  you: Size = 30,
  bibi: Size = 30,
  kito: Size = 30,
  moss: Size = 30,
  zuri: Size = 30,
) -> [Size; band.size] {
  [you, bibi, kito, moss, zuri]
}

pub fn hearts(
  you: Size = 3,
  bibi: Size = 3,
  kito: Size = 3,
  moss: Size = 3,
  zuri: Size = 3,
) -> [Size; band.size] {
  [you, bibi, kito, moss, zuri]
}

pub fn debts(debtors: [Who]) -> [Bool; band.size] { arrays.map(Who.all, who => debtors.has(who)) }

// A meerkat that a test can change.
fn World.member(self, who: Who) -> edit Meerkat { @band[Int(who)] }

fn World.kill(edit self, who: Who) {
  while @meerkat(who).is_alive() { @member(who).lose_heart() }
}

// A day with only this food, and the player at (10, 8). The others are too far off to smell it.
fn scene(food: [(Kind, Spot)], bellies: [Size; band.size] = [30; band.size]) -> World {
  var day = World.new(random.new(1), bellies, lull: 1000)
  day.larder = Larder.new(food, bellies)
  for edit meerkat in day.band { meerkat.at = at(26, 0) }
  day.member(:you).at = at(10, 8)
  day
}

fn World.repeat(edit self, action: Action, beats: Int) {
  for _ in 0..beats { @play(action) }
}

test "a grub takes a long dig, and is eaten as it comes up" {
  var day = scene([(:grub, at(10, 8))])
  day.repeat(:dig, 14)
  expect day.meerkat(:you).posture is :digging and day.larder.belly(:you) == 26
  day.play(:dig)
  expect day.meerkat(:you).posture is :upright and day.larder.belly(:you) == 61
  expect day.play(:dig) fails :nothing_buried
}

test "looking up costs some of the dig" {
  var day = scene([(:grub, at(10, 8))])
  day.repeat(:dig, 6)
  day.repeat(:look, 2)
  expect day.larder.buried_at(at(10, 8))?.dug == 2
}

test "a scorpion is carried until it's eaten, and stops you digging" {
  var day = scene([(:scorpion, at(10, 8)), (:beetle, at(11, 8))])
  expect day.play(:eat) fails :no_scorpion
  day.repeat(:dig, 6)
  day.play(:walk(:east))
  expect day.play(:dig) fails :mouth_full
  expect day.larder.belly(:you) == 28 and day.beat == 7
  day.play(:eat)
  expect day.larder.belly(:you) == 48
}

test "food is buried only in open sand, one morsel to a spot" (seed: u32) {
  day = World.new(random.new(seed), [30; band.size], lull: 1000)
  spots = day.larder.morsels.map(morsel => morsel.at)
  expect spots.all(spot => day.land.is_open_sand(spot) and spots.count(other => other == spot) == 1)
}

test "you can keep watch only on a mound, and get its blind sides" {
  var day = scene([])
  expect day.play(:watch) fails :not_on_mound
  mound = day.land.mounds[0]
  day.member(:you).at = mound.at
  day.play(:watch)
  expect day.meerkat(:you).posture == :watching(mound.blind_sides)
  day.play(:look)
  expect day.meerkat(:you).posture is :upright
}

fn World.sentries(self) -> List<Who> {
  @band.filter(meerkat => meerkat.posture is :watching(_)).map(meerkat => meerkat.who)
}

// Puts a meerkat on watch on the first mound, and returns where that is.
fn World.post(edit self, who: Who) -> Spot {
  mound = @land.mounds[0]
  @member(who) = Meerkat { who, at: mound.at, posture: :watching(mound.blind_sides), job: :guard }

  mound.at
}

test "when the whole band digs one hole, one of them eats" {
  var day = scene([(:scorpion, at(10, 8))])
  for edit meerkat in day.band { (meerkat.at, meerkat.posture) = (at(10, 8), :digging) }
  day.repeat(:dig, 2)
  day.play(:eat)
  expect Who.all.map(who => day.larder.belly(who))
    == bellies(you: 49, bibi: 29, kito: 29, moss: 29, zuri: 29)
  expect day.band.all(meerkat => meerkat.posture is :upright)
}

test "a companion on the player's spot goes off to other food, whether her head is up or down" {
  var day = scene([(:scorpion, at(10, 8)), (:beetle, at(13, 8))])
  day.member(:bibi).at = at(10, 8)
  day.repeat(each(:look, :dig), 5)
  expect day.larder.morsels.map(morsel => morsel.fate) == [:buried, :eaten(:bibi)]
}

test "the last scoop wins a morsel of any kind, and the player is told once that she lost" {
  kind = each(Kind.all)
  var day = scene([(kind, at(10, 8))], bellies(bibi: 5))
  for _ in 2..kind.depth { _ = day.larder.dig(:bibi, at(10, 8)) }
  day.member(:bibi) = Meerkat { who: :bibi, at: at(10, 8), posture: :digging }
  day.play(:dig)
  expect news.of_beat(day, :silence, :silence).map(line => copy line.text)
    == ["Bibi gets the {kind.name} first."]
  day.play(:look)
  expect day.larder.morsels[0].fate == :eaten(:bibi)
  expect news.of_beat(day, :silence, :silence).is_empty()
}

test "a hole that the player has walked away from is anyone's, and companions share it" {
  var day = scene([(:scorpion, at(10, 8))])
  day.repeat(:dig, 5)
  day.member(:bibi).at = at(10, 8)
  day.member(:kito).at = at(10, 8)
  day.play(:walk(:east))
  expect day.larder.morsels[0].dug == 3
  day.repeat(:look, 2)
  expect day.events == [:caught_scorpion(:bibi)]
}

test "a companion that has lifted its head can't start again where the player stands" {
  var day = scene([(:scorpion, at(10, 8))])
  day.member(:bibi) = Meerkat { who: :bibi, at: at(10, 8), posture: :digging }
  day.play(:look)
  expect day.larder.morsels[0].dug == 1
  day.stand_up(:bibi)
  day.repeat(:look, 10)
  expect day.larder.morsels[0].dug == 0
}

// Bibi watches from (7, 5), blind to the south. The others are gone.
fn watched_scene(grub: Spot, species: Species, from: Spot) -> World {
  var day = scene([(:grub, grub)], bellies(bibi: 75))
  day.member(:you).at = grub
  day.land = Land {
    mounds: [Mound { at: at(7, 5), blind_sides: [:south] }],
    holes: [land.middle, at(7, 4)],
  }

  _ = day.post(:bibi)
  for who in [Who.kito, :moss, :zuri] { day.kill(who) }

  day.prowlers.push(Predator { species, at: from, came_from: from })
  day
}

// The player has just dug up a scorpion, at (10, 8).
fn scorpion_scene(bellies: [Size; band.size]) -> World {
  var day = scene([(:scorpion, at(10, 8))], bellies)
  day.repeat(:dig, 6)
  day
}

test "a scorpion buys a shift from a companion that it fills, and feeds only that one" {
  var day = scorpion_scene(bellies(bibi: 50))
  expect day.play(:give) fails :nobody_near
  day.member(:bibi).at = at(10, 6)
  day.play(:give)
  expect Who.all.map(who => day.larder.belly(who))
    == bellies(you: 28, bibi: 68, kito: 28, moss: 28, zuri: 28)
  expect day.play(each(:give, :eat)) fails :no_scorpion
  day.repeat(:look, 8)
  expect day.sentries() == [:bibi]
}

test "a scorpion buys nothing from a companion that's still not well fed" {
  var day = scorpion_scene(bellies(bibi: 40))
  day.member(:bibi).at = at(10, 6)
  day.play(:give)
  expect day.meerkat(:bibi).job is :forage
}

test "a gift goes to the nearest, then to the fullest, and never to the dead" {
  var day = scorpion_scene(bellies(bibi: 20, kito: 40, moss: 50, zuri: 55))
  day.member(:bibi).at = at(9, 8)
  day.member(:kito).at = at(11, 8)
  day.member(:moss).at = at(12, 8)
  day.member(:zuri).at = at(10, 8)
  day.kill(:zuri)
  expect day.gift_taker() == :kito
}

test "a scorpion that's carried at dusk counts toward supper" {
  var day = scorpion_scene(bellies(you: 40))
  expect day.sleep(:first) == 0
  expect day.larder.belly(:you) == 8 and day.meerkat(:you).hearts == 3
}

test "a companion eats its scorpion at dusk too, unless it's gone" {
  (hearts, belly) = each((1, 25), (0, 5))
  var day = scene([(:scorpion, at(26, 0))], bellies(you: 90, bibi: 40, kito: 0, moss: 0, zuri: 0))
  for _ in 0..6 { _ = day.larder.dig(:bibi, at(26, 0)) }
  day.member(:bibi).hearts = hearts + 1
  day.member(:bibi).lose_heart()
  _ = day.sleep(:first)
  expect day.larder.belly(:bibi) == belly
}

test "a gift doesn't reach three steps" {
  var day = scorpion_scene(bellies(bibi: 50))
  day.member(:bibi).at = at(11, 6)
  expect day.play(:give) fails :nobody_near
}

test "a sentry's gift reaches a companion on her blind side" {
  var day = scorpion_scene(bellies(bibi: 50))
  day.land.mounds[0] = Mound { at: at(10, 8), blind_sides: [:south] }
  day.play(:watch)
  day.member(:bibi).at = at(10, 9)
  day.play(:give)
  expect day.events.has(:gave_scorpion(:bibi))
}

test "a gift goes to the companion that was named, though the beat empties both bellies" {
  var day = scorpion_scene(bellies(bibi: 2, kito: 3))
  day.repeat(:look, 2)
  day.member(:bibi).at = at(9, 8)
  day.member(:kito).at = at(11, 8)
  expect day.gift_taker() == :kito
  day.play(:give)
  expect day.larder.morsels[0].fate == :eaten(:kito)
}
