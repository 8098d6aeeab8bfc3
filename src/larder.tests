const spot = land.middle

fn larder_with(kind: Kind) -> Larder { Larder.new([(kind, spot)], [10; band.size]) }

test "a morsel comes up after as many scoops as it's deep, and feeds once" {
  kind = each(Kind.all)
  var larder = larder_with(kind)
  for _ in 1..kind.depth { expect larder.dig(:you, spot) is none }
  expect larder.dig(:you, spot) == kind and larder.buried_at(spot) is none
  expect larder.feed(:you, :you) == kind
  expect larder.feed(:you, :you) is none
  expect larder.belly(:you) == 10 + kind.food
}

test "of two who dig one hole, only the last scoop is rewarded" {
  var larder = larder_with(:beetle)
  expect larder.dig(:you, spot) is none
  expect larder.dig(:bibi, spot) == :beetle
  expect larder.dig(:you, spot) is none
  expect larder.feed(:you, :you) is none
  expect larder.feed(:bibi, :bibi) == :beetle
  expect Who.all.map(who => larder.belly(who)) == [10, 14, 10, 10, 10]
}

test "sand slips back into a hole, but can't heap above the ground" {
  var larder = larder_with(:grub)
  for _ in 0..6 { _ = larder.dig(:you, spot) }
  larder.let_sand_slip(spot)
  expect larder.buried_at(spot)?.dug == 2
  larder.let_sand_slip(spot)
  expect larder.buried_at(spot)?.dug == 0
}

test "a belly can't be less than empty" {
  var larder = larder_with(:grub)
  larder.burn(:kito, 99)
  expect larder.belly(:kito) == 0 and larder.belly(:you) == 10
}
