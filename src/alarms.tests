// Who raises an alarm, softly or aloud, and what the band does on hearing it.
import ./hearing { Bark, SoftCall }
import ./seat { expect_all, minded_seat }

// Bibi minds the player from (7, 5), blind to the south, while she digs at (12, 5).
fn minded_scene(jackal: Spot) -> World {
  var day = watched_scene(at(12, 5), :jackal, from: jackal)
  day.minding = Minding { who: :bibi, post: day.land.mounds[0], beats_left: 30 }
  day.member(:you).posture = :digging
  day
}

// ---- Barks

test "a digger who heeds the sentry's alarm escapes" {
  var day = watched_scene(at(12, 5), each(Species.all), from: at(22, 5))
  while day.alarms().is_empty() { day.play(:dig) }
  expect day.alarms().map(alarm => alarm.caller.who) == [:bibi]
  day.repeat(:bolt, 25)
  expect day.band.map(meerkat => meerkat.hearts) == hearts(kito: 0, moss: 0, zuri: 0)
    and day.prowlers.is_empty()
}

test "a bark names the nearest hunter, and which way it lies from the player" {
  var day = watched_scene(at(12, 5), :jackal, from: at(1, 5))
  day.member(:you).posture = :digging
  expect hearing.listen(day) == :bark(Bark { caller: :bibi, species: :jackal, bearing: :west })

  // This one is east of the sentry.
  day.prowlers.push(Predator { species: :eagle, at: at(12, 1), came_from: at(12, 0) })
  expect hearing.listen(day) == :bark(Bark { caller: :bibi, species: :eagle, bearing: :north })
}

test "no alarm comes from the blind side, and the peeping goes on" {
  species = each(Species.all)
  var day = watched_scene(at(7, 9), species, from: at(7, 16))
  while not day.events.has(:wounded(:you, species)) {
    expect day.alarms().is_empty() and day.sentries() == [:bibi]
    day.play(:dig)
  }
}

// ---- Hiding

test "a companion out of earshot of the alarm takes no fright" {
  var day = watched_scene(at(12, 5), :eagle, from: at(7, 0))
  day.member(:kito) = Meerkat { who: :kito, at: at(21, 5) }
  day.member(:moss) = Meerkat { who: :moss, at: at(22, 5) }
  day.play(:dig)
  expect day.meerkat(:kito).fright > 0 and day.meerkat(:moss).fright == 0
}

test "a companion hides for 5 beats after the last alarm that it hears" {
  var day = watched_scene(at(12, 5), :eagle, from: at(7, 0))
  day.play(:dig)
  day.prowlers.clear()
  for _ in 0..4 {
    day.play(:look)
    expect day.meerkat(:bibi).at == at(7, 4)
  }

  day.play(:look)
  expect day.meerkat(:bibi).at == at(7, 5)
}

test "a sentry hides after its alarm, and then goes back to its post" {
  var day = watched_scene(at(12, 5), :eagle, from: at(19, 5))
  day.repeat(:bolt, 6)
  expect day.land.holes.has(day.meerkat(:bibi).at)
  day.repeat(:look, 20)
  expect day.sentries() == [:bibi]
}

test "a sentry goes back to its post, though the player is beyond another mound" {
  var day = watched_scene(at(20, 5), :eagle, from: at(7, 0))
  day.land.mounds.push(Mound { at: at(19, 5), blind_sides: [:north] })
  day.land.holes[1] = at(8, 5)
  day.play(:look)
  day.prowlers.clear()
  day.repeat(:look, 20)
  expect day.sentries() == [:bibi] and day.meerkat(:bibi).at == at(7, 5)
}

test "wherever the player is, a sentry is back on its own mound as soon as it has hidden" (
  seed: u32,
  player: Spot,
) {
  var day = World.new(random.new(seed), bellies(bibi: 75), lull: 1000)
  for who in [Who.kito, :moss, :zuri] { day.kill(who) }
  day.land.mounds.swap(0, each(0..4))
  day.member(:you).at = player
  post = day.post(:bibi)
  day.prowlers.push(Predator { species: :jackal, at: post, came_from: post })
  day.spread_alarms()
  day.prowlers.clear()
  day.repeat(:look, 5)
  expect day.land.holes.has(day.meerkat(:bibi).at)

  // It takes a beat to climb the mound, and another to start peeping.
  day.repeat(:look, 2)
  expect day.sentries() == [:bibi] and day.meerkat(:bibi).at == post
}

// ---- Soft calls

test "a soft call leaves the hunter stalking and the minder up, and the others hide" {
  var day = minded_scene(jackal: at(18, 5))
  day.member(:kito) = Meerkat { who: :kito, at: at(13, 12) }
  expect hearing.listen(day)
    == :soft_call(SoftCall { caller: :bibi, species: :jackal, bearing: :east, steps: 6 })
  day.play(:dig)
  expect day.prowlers[0].mood is :stalking and day.sentries() == [:bibi]
  expect day.meerkat(:kito).at == at(13, 10) and day.meerkat(:kito).fright == 4
  expect hearing.listen(day) is :soft_call(SoftCall { steps: 5, .. })

  day.play(:dig)
  expect hearing.listen(day) is :bark(Bark { caller: :bibi, .. })
  day.play(:dig)
  expect day.prowlers[0].mood is :charging and day.sentries().is_empty()
}

test "a soft call lets me finish my dig, and then run" {
  var seat = minded_seat(230), screen = seat.tap("d".repeat(14))
  expect_all(screen, ["Dusk in 126", "? Hush! Eagle, north-west, 8 steps", " 1 to go"])
  expect not screen.contains("E!") and seat.app.game.chart.prowlers.is_empty()
  expect_all(seat.tap("d"), [" 48 of ", "Hush! Eagle, north-west, 6 steps"])
  screen = seat.tap("b")
  expect_all(screen, ["Dusk in 124", "♥♥♥ You", "Kito barks", "ALARM! Eagle, north!"])
  expect seat.app.game.player().at == land.middle
  expect seat.app.game.lines.count(line => line.text.contains("calls softly")) == 1
}

test "a minder barks at a hunter within 4 spots of it or of the player, as sight is measured" {
  expect hearing.listen(minded_scene(each(at(3, 5), at(5, 2), at(16, 5), at(15, 3)))) is :bark(_)
  expect hearing.listen(minded_scene(each(at(2, 5), at(4, 2), at(17, 5), at(16, 4))))
    is :soft_call(_)
}

test "a minder barks at a charging hunter, or if the player is in a hole" {
  var day = minded_scene(jackal: at(1, 5))
  if each(true, false) { day.prowlers[0].call_out() } else { day.member(:you).at = land.middle }
  expect hearing.listen(day) is :bark(Bark { caller: :bibi, .. })
}

test "a minder says nothing of a hunter that it can't see, or that's leaving" {
  var day = minded_scene(jackal: each(at(7, 11), at(19, 5)))
  day.prowlers.push(Predator { species: :eagle, at: at(1, 5), came_from: at(0, 5), mood: :leaving })
  expect hearing.listen(day) == :peep(:bibi)
}

test "while a minder calls softly, anyone else who sees the hunter barks" {
  var seat = minded_seat(315)
  expect_all(seat.type("d".repeat(11)), ["Dusk in 129", "Hush! Eagle, west, 14 steps"])
  expect seat.tap("d").contains("Hush! Eagle, west, 12 steps")
  expect seat.app.game.last_sound() is :soft_call(call) and call.caller is :kito
  expect_all(seat.tap("d"), ["Dusk in 127", "??! ALARM! Eagle, west!", "Bibi barks"])
}

test "of several soft calls she hears the nearest, and any bark drowns them" {
  var day = minded_scene(jackal: at(1, 5))
  day.prowlers.push(Predator { species: :eagle, at: at(12, 0), came_from: at(12, 0) })
  expect hearing.listen(day)
    == :soft_call(SoftCall { caller: :bibi, species: :eagle, bearing: :north, steps: 5 })

  day.member(:kito) = Meerkat { who: :kito, at: at(1, 8) }
  expect hearing.listen(day) == :bark(Bark { caller: :kito, species: :jackal, bearing: :west })
  day.play(:dig)
  expect day.prowlers.map(predator => predator.mood) == [:charging, :stalking]
  expect day.sentries().is_empty()
}

test "a soft call on a minding's last beat sets off no rush, and then the sentry barks" {
  var day = minded_scene(jackal: at(18, 5))
  day.minding = Minding { who: :bibi, post: day.land.mounds[0], beats_left: 1 }
  day.play(:dig)
  expect day.prowlers[0].mood is :stalking and hearing.listen(day) is :bark(_)
}
