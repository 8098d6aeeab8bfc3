// What draws a predator, whom it goes for, and what its strike does.

test "a deep dig draws a predator early, unless a sentry is peeping" {
  has_sentry = each(false, true)
  var day = scene([(:grub, at(10, 8))], bellies(bibi: if has_sentry { 75 } else { 30 }))
  day.next_arrival = 45
  if has_sentry { _ = day.post(:bibi) }
  day.repeat(:dig, 5)
  expect day.prowlers.size == if has_sentry { 0 } else { 1 }
  for predator in day.prowlers {
    expect day.band.all(meerkat => meerkat.at.steps_to(predator.at) >= 9)
  }
}

test "a shallow dig draws no predator" {
  var day = scene([(:scorpion, at(10, 8))])
  day.next_arrival = 45
  day.repeat(:dig, 5)
  expect day.next_arrival == 40
}

test "a predator that's barked at rushes for 4 beats, and then leaves" {
  var day = watched_scene(at(7, 4), :jackal, from: at(7, 1))
  for _ in 0..4 {
    day.play(:look)
    expect day.prowlers.map(predator => predator.mood) == [:charging]
  }

  day.play(:look)
  expect day.prowlers.all(predator => predator.mood is :leaving)
}

test "a predator passes a nearer meerkat for a digger, and its strike lets the sand slip" {
  var day = scene([(:grub, at(10, 8))])
  day.repeat(:dig, 6)
  day.member(:bibi).at = at(10, 11)
  day.prowlers.push(Predator { species: :eagle, at: at(10, 10), came_from: at(10, 16) })
  day.move_predators()
  expect day.events == [:wounded(:you, :eagle)] and day.larder.buried_at(at(10, 8))?.dug == 2
}

test "a digger who ignores the alarm is struck, once" {
  var day = watched_scene(at(12, 5), each(Species.all), from: at(22, 5))
  day.repeat(:dig, 14)
  expect day.meerkat(:you).hearts == 2
}

test "a meerkat that loses its last heart is gone" {
  var day = watched_scene(at(7, 9), :eagle, from: at(7, 10))
  day.member(:you).hearts = 1
  day.member(:you).posture = :digging
  day.play(:dig)
  expect day.events == [:taken(:you, :eagle)] and not day.meerkat(:you).is_alive()
}
