// All of a day's food, and every belly. Only this module can move food from one to the other.
import ./band { Who }
import ./land { Spot }

// `depth` is the number of beats that it takes to dig one up.
pub table Kind | depth: Size | food: Size {
  beetle       | 2           | 4
  scorpion     | 6           | 20
  grub         | 15          | 36
}

// How much digging is lost when a digger lifts her head. Without it, she could look up after every
// scoop, and would need no sentry.
pub const sand_slip = 4

pub type Fate = buried | carried(Who) | eaten(Who)

pub data Morsel { kind: Kind, at: Spot, dug: Size = 0, fate: Fate = :buried }

pub fn Morsel.scoops_left(self) -> Int { @kind.depth - @dug }

// Each of the lists of amounts has one for every meerkat, in the order of `Who`.
pub type Larder {
  pub readonly morsels: List<Morsel>,
  bellies: [Size; band.size],
  at_dawn: [Size; band.size],
  burned: [Size; band.size],
}
  // **One morsel, one belly.** A belly has gained just the morsels that name it as their eater, and
  // a morsel can name only one.
  claim every who: Who {
    @bellies[Int(who)] + @burned[Int(who)] == @at_dawn[Int(who)] + food_eaten(@morsels, who)
  }

  // No morsel appears, vanishes, moves or changes its kind, and one that's eaten stays eaten.
  claim every method { keeps_meals(old @morsels, @morsels) }

spec fn food_eaten(morsels: [Morsel], who: Who) -> Int {
  morsels.sum(morsel => if morsel.fate == :eaten(who) { morsel.kind.food } else { 0 })
}

pub spec fn keeps_meals(before: [Morsel], after: [Morsel]) -> Bool {
  after.size == before.size and every i in 0..before.size {
    after[i].kind == before[i].kind
      and after[i].at == before[i].at
      and (before[i].fate is not :eaten(_) or after[i] == before[i])
  }
}

// The food in the morsels that `who` has eaten between the two.
pub spec fn meals_between(before: Larder, after: Larder, who: Who) -> Int {
  food_eaten(after.morsels, who) - food_eaten(before.morsels, who)
}

// Between the two, `eater` has eaten a morsel that `holder` was carrying.
pub spec fn has_fed(before: Larder, after: Larder, holder: Who, eater: Who) -> Bool {
  after.morsels.size == before.morsels.size and any i in 0..before.morsels.size {
    before.morsels[i].fate == :carried(holder) and after.morsels[i].fate == :eaten(eater)
  }
}

// Between the two, nothing that was buried at that spot has come into this one's mouth or belly.
pub spec fn leaves_alone(before: Larder, after: Larder, who: Who, spot: Spot) -> Bool {
  after.morsels.size == before.morsels.size and every i in 0..before.morsels.size {
    if before.morsels[i].at == spot and before.morsels[i].fate is :buried {
      after.morsels[i].fate != :carried(who) and after.morsels[i].fate != :eaten(who)
    }
  }
}

// Between the two, whatever has been dug up has gone to this one.
pub spec fn digs_up_only_for(before: Larder, after: Larder, who: Who) -> Bool {
  after.morsels.size == before.morsels.size and every i in 0..before.morsels.size {
    fate = after.morsels[i].fate
    before.morsels[i].fate is not :buried
      or fate is :buried
      or fate == :carried(who)
      or fate == :eaten(who)
  }
}

// Meals may have been eaten, but nothing else has been added to a belly or taken from it.
pub spec fn only_meals(before: Larder, after: Larder) -> Bool {
  keeps_meals(before.morsels, after.morsels) and every who: Who {
    after.belly(who) == before.belly(who) + meals_between(before, after, who)
  }
}

pub fn Larder.new(buried: [(Kind, Spot)], bellies: [Size; band.size]) -> Larder {
  morsels = buried.map(((kind, at)) => Morsel { kind, at })
  Larder { morsels, bellies, at_dawn: bellies, burned: [0; band.size] }
}

pub fn Larder.belly(self, who: Who) -> Size { @bellies[Int(who)] }

fn Larder.find_buried(self, spot: Spot) -> Size? {
  @morsels.find_where(morsel => morsel.at == spot and morsel.fate is :buried)
}

fn Larder.find_carried(self, who: Who) -> Size? {
  @morsels.find_where(morsel => morsel.fate == :carried(who))
}

pub fn Larder.buried_at(self, spot: Spot) -> Morsel? { @morsels[try @find_buried(spot)] }

pub fn Larder.carried_by(self, who: Who) -> Kind? { @morsels[try @find_carried(who)].kind }

// Digs for one beat. If that reaches the morsel, the digger now carries it, and this returns its
// kind. Several can dig one hole, and the last scoop wins.
pub fn Larder.dig(edit self, who: Who, spot: Spot) -> Kind? {
  index = try @find_buried(spot)
  @morsels[index].dug += 1
  if @morsels[index].dug < @morsels[index].kind.depth { return none }

  @morsels[index].fate = :carried(who)
  @morsels[index].kind
}

pub fn Larder.let_sand_slip(edit self, spot: Spot) {
  index = @find_buried(spot) else return
  @morsels[index].dug = max(@morsels[index].dug - sand_slip, 0)
}

// Feeds `eater` a morsel that `holder` is carrying. They differ if it's a gift.
pub fn Larder.feed(edit self, holder: Who, eater: Who) -> Kind? {
  claim (result is none) == ((old self).carried_by(holder) is none)
  claim result is none or has_fed(old self, self, holder, eater)
  claim every who: Who {
    gain = if who == eater and result is some(kind) { kind.food } else { 0 }
    @belly(who) == (old self).belly(who) + gain
  }

  index = try @find_carried(holder)
  kind = @morsels[index].kind
  @morsels[index].fate = :eaten(eater)
  @bellies[Int(eater)] += kind.food
  kind
}

// Uses up that much of a belly, or all of it if there's less.
pub fn Larder.burn(edit self, who: Who, amount: Size) {
  used = min(amount, @bellies[Int(who)])
  @bellies[Int(who)] -= used
  @burned[Int(who)] += used
}
