fn at(x: Int, y: Int) -> Spot { Spot { x, y } }

const sentry = Meerkat { who: :bibi, at: Spot { x: 12, y: 8 }, posture: :watching([:west]) }

test "a sentry sees far, except on a blind side" {
  expect sentry.sees(each(at(23, 8), at(12, 0), at(12, 16), at(9, 4), at(12, 8)))
  expect not sentry.sees(each(at(24, 8), at(11, 8), at(8, 4), at(8, 12)))
}

test "from the ground you see a little way, and from a hole not even your own feet" {
  walker = Meerkat { who: :you, at: at(12, 8) }
  expect walker.sees(at(8, 8)) and not walker.sees(at(7, 8))
  expect not Meerkat { ..walker, posture: :digging }.sees(at(12, 8))
}

test "peeping carries to a digger on the blind side, but not out of earshot" {
  digger = Meerkat { who: :you, at: at(2, 8), posture: :digging }
  expect peeper([digger, sentry], digger) == sentry
  expect peeper([sentry], Meerkat { ..digger, at: at(0, 0) }) is none
  expect peeper([sentry], sentry) is none
}
