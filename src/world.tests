// Scenes and helpers for the tests of the world's parts, which are each in a file for its subject.
import random

fn at(x: Int, y: Int) -> Spot { Spot { x, y } }

// These three list something for each meerkat, in the order of `Who`.
pub fn bellies(
  you: Size = 30,
  bibi: Size = 30,
  kito: Size = 30,
  moss: Size = 30,
  zuri: Size = 30,
) -> [Size; band.size] {
  [you, bibi, kito, moss, zuri]
}

pub fn hearts(
  you: Size = 3,
  bibi: Size = 3,
  kito: Size = 3,
  moss: Size = 3,
  zuri: Size = 3,
) -> [Size; band.size] {
  [you, bibi, kito, moss, zuri]
}

pub fn debts(debtors: [Who]) -> [Bool; band.size] {
  var owes = [false; band.size]
  for who in debtors { owes[Int(who)] = true }
  owes
}

// A meerkat that a test can change.
fn World.member(self, who: Who) -> edit Meerkat { @band[Int(who)] }

fn World.kill(edit self, who: Who) {
  while @meerkat(who).is_alive() { @member(who).lose_heart() }
}

// A day with only this food, and the player at (10, 8). The others are too far off to smell it.
fn scene(food: [(Kind, Spot)], bellies: [Size; band.size] = [30; band.size]) -> World {
  var day = World.new(random.new(1), bellies, lull: 1000)
  day.larder = Larder.new(food, bellies)
  for edit meerkat in day.band { meerkat.at = at(26, 0) }
  day.member(:you).at = at(10, 8)
  day
}

fn World.repeat(edit self, action: Action, beats: Int) {
  for _ in 0..beats { @play(action) }
}

fn World.sentries(self) -> List<Who> {
  @band.filter(meerkat => meerkat.posture is :watching(_)).map(meerkat => meerkat.who)
}

// Puts a meerkat on watch on the first mound, and returns where that is.
fn World.post(edit self, who: Who) -> Spot {
  mound = @land.mounds[0]
  @member(who) = Meerkat { who, at: mound.at, posture: :watching(mound.blind_sides), job: :guard }
  mound.at
}

// Bibi watches from (7, 5), blind to the south. The others are gone.
fn watched_scene(grub: Spot, species: Species, from: Spot) -> World {
  var day = scene([(:grub, grub)], bellies(bibi: 75))
  day.member(:you).at = grub
  day.land = Land {
    mounds: [Mound { at: at(7, 5), blind_sides: [:south] }],
    holes: [land.middle, at(7, 4)],
  }

  _ = day.post(:bibi)
  for who in [Who.kito, :moss, :zuri] { day.kill(who) }
  day.prowlers.push(Predator { species, at: from, came_from: from })
  day
}

// The player has just dug up a scorpion, at (10, 8).
fn scorpion_scene(bellies: [Size; band.size]) -> World {
  var day = scene([(:scorpion, at(10, 8))], bellies)
  day.repeat(:dig, 6)
  day
}
