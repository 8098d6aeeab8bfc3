// When a companion takes the watch, and when it gives it up.

test "a well-fed companion takes the watch, and leaves it as soon as it's hungry" {
  var day = scene([], bellies(kito: 65, moss: 59))
  day.repeat(:look, 20)
  expect day.sentries() == [:kito]
  day.repeat(:look, 39)
  expect day.sentries() == [:kito] and day.larder.belly(:kito) == 46
  day.play(:look)
  expect day.sentries().is_empty()
}

test "when all four volunteer at once, one ends up on watch" {
  var day = scene([], bellies(bibi: 75, kito: 75, moss: 75, zuri: 75))
  day.repeat(:look, 20)
  expect day.sentries().size == 1
  expect day.band.count(meerkat => meerkat.job is :guard) == 1
}

test "taking a shift relieves the sentry" {
  var day = scene([], bellies(bibi: 75))
  post = day.post(:bibi)
  day.member(:you).at = post
  day.play(:watch)
  expect day.sentries() == [:you]
}

test "your shift lets a companion dig deep, and then it takes the next" {
  var day = scene([(:grub, at(9, 8))], bellies(bibi: 40))
  mound = day.land.mounds[0].at
  day.member(:you).at = mound
  day.member(:bibi).at = at(9, 9)
  day.repeat(:look, 3)
  expect day.larder.buried_at(at(9, 8))?.dug == 0

  day.repeat(:watch, 22)
  expect day.larder.morsels[0].fate == :eaten(:bibi)
  day.repeat(:look, 8)
  expect day.sentries() == [:bibi]
}
