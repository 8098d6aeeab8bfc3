// Earning a favor, calling it in, and the minding that it buys. For soft calls, see alarms.tests.
import ./game { staged_day, wait_for_dusk }
import ./seat { Seat, expect_all, marked_posts }

// Everyone owes the player, and is beside her. Of two mounds, only the second sees her.
fn favor_scene(bellies: [Size; band.size]) -> World {
  var day = scene([], bellies)
  day.owes = debts([:bibi, :kito, :moss, :zuri])
  for who in band.companions { day.member(who).at = at(9, 8) }
  day.land = Land {
    mounds: [
      Mound { at: at(9, 6), blind_sides: [:south] },
      Mound { at: at(9, 3), blind_sides: [:north] },
    ],
    holes: [land.middle, at(8, 6)],
  }

  day
}

// Plays a call, and returns what came of it.
fn World.play_call(edit self) -> Reply {
  @play(:call)
  :called(reply) = @events[0] else panic("a call is its beat's first event")
  reply
}

// ---- Earning a favor

test "a gift earns one favor at most, however hungry its taker is" {
  var day = scene([(:scorpion, at(10, 8)), (:scorpion, at(10, 8))], bellies(bibi: 5))
  for is_first in [true, false] {
    day.repeat(:dig, 6)
    day.member(:bibi).at = at(10, 6)
    day.play(:give)
    expect day.debtors() == [:bibi] and day.events.has(:owes_favor(:bibi)) == is_first
    day.member(:bibi).at = at(26, 0)
  }
}

test "a scorpion earns a favor, which the log and the roster show" {
  var seat = Seat.new(191, has_clock: false)
  expect not seat.type("\rkdddddd").contains(each("owes", "*"))
  expect_all(seat.type("g"), ["Dusk in 172", "Kito owes you a favor.", "Kito* ", "* owes you"])
}

test "only a grub that's eaten in earshot of the player's watch earns a favor" {
  (kind, action, x) = (each(Kind.all), each(Action.watch, Action.look), each(24, 25))
  var day = scene([(kind, at(x, 8))], bellies(bibi: 5))
  day.land.mounds[0] = Mound { at: at(10, 8), blind_sides: [:east] }
  for who in band.companions { day.member(who).at = at(0, 0) }
  day.member(:bibi).at = at(x, 8)
  while day.larder.morsels[0].fate != :eaten(:bibi) { day.play(action) }
  expect day.debtors() == if kind is :grub and action is :watch and x == 24 { [:bibi] } else { [] }
}

test "a grub that's eaten on my watch earns a favor" {
  var seat = Seat.new(4, has_clock: false)
  screen = seat.type("\rllllllkk" + "w".repeat(12))
  expect screen.contains("Dusk in 160") and not screen.contains("owes")
  expect_all(seat.type("w"), ["Dusk in 159", "Kito owes you a favor.", "Kito* "])
  expect seat.app.game.chart.debtors == [:kito]
}

test "a companion that's gone owes nothing" {
  var day = scene([])
  day.owes = debts([:bibi, :kito])
  day.kill(:bibi)
  expect day.debtors() == [:kito]
}

test "a favor is kept overnight" {
  var game = staged_day([200; band.size], debtors: [:kito, :zuri])
  wait_for_dusk(edit game)
  game.wake()
  expect game.today is :second and game.chart.debtors == [:kito, :zuri]
}

// ---- Who answers a call

test "a call takes a beat and lifts the player's head" {
  var day = scene([(:grub, at(10, 8))])
  day.repeat(:dig, 6)
  day.play(:call)
  expect day.beat == 7 and day.meerkat(:you).posture is :upright
  expect day.larder.buried_at(at(10, 8))?.dug == 2
}

test "a call goes to the fullest debtor that can watch, and a tie to the first in the roster" {
  (bibi, tied, minder) = each((60, 70, Who.kito), (59, 59, :zuri))
  var day = favor_scene(bellies(bibi: bibi, kito: tied, moss: tied, zuri: 60))
  expect day.play_call() == :will_mind(minder, post: day.land.mounds[1])
  expect day.debtors() == band.companions.filter(who => who != minder)
  expect day.meerkat(minder).job is :guard
}

test "a sentry that isn't hungry answers, though a fuller debtor can't" {
  var day = favor_scene(bellies(bibi: 59, kito: 46))
  _ = day.post(:kito)
  expect day.play_call() is :will_mind(:kito, _)
  expect day.meerkat(:kito).job is :guard and day.meerkat(:kito).at == at(9, 5)
}

test "a guard that's hiding or on its way answers above 45, and any other needs 60" {
  (job, belly, answers) = each<(duty.Job, Size, Bool)>(
    (:guard, 46, true),
    (:guard, 45, false),
    (:forage, 60, true),
    (:forage, 59, false),
  )
  var day = favor_scene(bellies(kito: belly))
  day.member(:kito).job = job
  day.member(:kito).fright = each(0, 3)
  reply = day.play_call()
  expect if answers { reply is :will_mind(:kito, _) } else { reply == :too_hungry(:kito) }
  expect (day.meerkat(:kito).job is :guard) == answers
}

test "a guard that's hiding answers, though it's no longer well fed" {
  var seat = Seat.new(315, has_clock: false)
  expect_all(seat.tap("\rjddddddgb" + " ".repeat(149)), [
    "Dusk in 22 ", "Kito* hiding", " 58 peckish",
  ])
  screen = seat.tap("c")
  expect_all(screen, ["Dusk in 21 ", "Kito will mind you.", "Kito minds you: 40 beats"])
  expect not screen.contains("Kito*")
}

test "a call reaches only debtors in earshot" {
  var day = favor_scene(bellies(bibi: 70, kito: 70, moss: 70))
  day.owes = debts([:kito, :moss])
  day.member(:kito).at = at(25, 8)
  is_near = each(true, false)
  day.member(:moss).at = at(if is_near { 24 } else { 25 }, 8)
  reply = day.play_call()
  expect if is_near { reply is :will_mind(:moss, _) } else { reply is :no_debtor }
}

// ---- A call that nobody answers

test "an unanswered call gives the first reason that applies" {
  var day = favor_scene(bellies(bibi: 70, kito: 65))
  _ = day.play_call()
  expect day.play_call() == :already_minding(:bibi)
  day.member(:you).at = at(26, 16)
  expect day.play_call() == :already_minding(:bibi) and day.debtors().size == 3
  day.minding = none
  expect day.play_call() == :no_mound_sees
}

test "a call that nobody answers takes a beat, and the log says why" {
  (seed, reason) =
    each((1, "Nobody in earshot owes you a favor."), (39, "No mound can see this spot."))
  var seat = Seat.new(u32(seed), has_clock: false)
  expect_all(seat.type("\rc"), ["Dusk in 179", reason])
}

test "bellies count after the beat's burn, and an unanswered call spends nothing" {
  is_on_watch = each(false, true)
  var day = favor_scene(bellies(kito: if is_on_watch { 46 } else { 60 }))
  if is_on_watch { _ = day.post(:kito) }
  day.beat = 2
  expect day.play_call() == :too_hungry(:kito)
  expect day.debtors().size == 4 and day.minding is none and day.meerkat(:kito).job is :forage
}

test "a companion that's too hungry to watch still owes me" {
  var seat = Seat.new(14, has_clock: false)
  screen = seat.type("\rkddddddgc")
  expect_all(screen, ["Dusk in 171", "Moss is too hungry to watch.", "Moss* "])
  expect seat.app.game.chart.glimpse_of(:moss)?.belly == 57
}

// ---- A call near dusk

test "with no hunter about, a favor is spent just if it buys a watch before dusk" (
  from: Spot,
  beats: u8,
) {
  var day = favor_scene(bellies(bibi: 80))
  day.member(:bibi).at = from
  day.beat = 179 - beats % 30
  if not day.meerkat(:you).hears(from) { return }

  // This is the same call, made at dawn. A watch that begins as the day ends is of no use.
  var early = World { ..day, beat: 0 }
  day.play(:call)
  for beat in 0..day.beats_left() {
    early.play(if beat == 0 { :call } else { :look })
  }

  expect day.debtors().has(:bibi) == not early.sentries().has(:bibi)
}

test "dusk is the last reason for no answer, and no other debtor takes the fullest's place" {
  var day = favor_scene(bellies(bibi: 70, kito: 65))
  day.member(:kito).at = at(9, 3)
  day.beat = 174
  expect day.play_call() == :too_near_dusk(:bibi) and day.debtors().size == 4 and day.beat == 175
  day.owes = debts([:moss])
  expect day.play_call() == :too_hungry(:moss)
  day.owes[Int(Who.moss)] = false
  expect day.play_call() == :no_debtor
  day.member(:you).at = at(26, 16)
  expect day.play_call() == :no_mound_sees
}

test "a call that's too near dusk keeps its favor for the next day" {
  var seat = Seat.new(14, has_clock: false)
  expect_all(seat.tap("\rkddddddgb" + " ".repeat(164)), ["Dusk in 7 ", "Moss* "])
  screen = seat.tap("c")
  expect_all(screen, ["Dusk in 6 ", "It's too near dusk for Moss to mind you.", "Moss* "])
  expect not screen.contains("minds you")
  expect_all(seat.type(" ".repeat(6) + "\r"), ["Day 2 of 5", "Moss* "])
}

test "a call that leaves just enough time before dusk is answered, and the minder gets to watch" {
  var seat = Seat.new(14, has_clock: false)
  _ = seat.tap("\rkddddddgb" + " ".repeat(163))
  expect_all(seat.tap("c"), ["Dusk in 7 ", "Moss will mind you."])
  expect not seat.type(" ".repeat(5)).contains("Moss on watch")
  expect_all(seat.type(" "), ["Dusk in 1 ", "Moss on watch"])
}

test "a minder that hides may come too late, and its favor stays spent" {
  var day = favor_scene(bellies(bibi: 70))
  day.member(:bibi).fright = 5
  day.beat = 173
  expect day.play_call() is :will_mind(:bibi, _)
  day.repeat(:look, 6)
  expect day.beats_left() == 0 and day.sentries().is_empty() and not day.debtors().has(:bibi)
}

// ---- The minding

test "a minder takes over a mound that sees my dig, and minds me for 40 beats" {
  var seat = Seat.new(191, has_clock: false)
  var screen = seat.type("\rkddddddghc")
  expect_all(screen, ["Dusk in 170", "Kito will mind you.", "Kito minds you: 40 beats"])
  north_west = seat.app.game.land().mounds[0].at
  expect marked_posts(screen) == [north_west]
    and screen.contains(">B^")
    and not screen.contains("*")

  // The count and the mark stay as they were until she lifts her head.
  expect_all(seat.type("d".repeat(14)), ["Kito minds you: 40 beats", ">B^"])
  screen = seat.type("d")
  expect_all(screen, ["Dusk in 155", " 58 of ", "Kito on watch", ">K^", "Kito minds you: 25 beats"])
  expect seat.app.game.chart.glimpse_of(:bibi)?.meerkat.at != north_west

  expect_all(seat.type("c"), ["Dusk in 154", "Kito is already minding you."])
  expect_all(seat.type(" ".repeat(23)), ["Dusk in 131", "Kito minds you: 1 beat", ">K^"])
  screen = seat.type(" ")
  expect_all(screen, ["Dusk in 130", "Kito on watch"])
  expect not screen.contains("minds you") and marked_posts(screen).is_empty()
  expect seat.app.game.chart.sentry?.at == north_west
}

test "of the mounds nearest to the minder, its post is the northernmost, then the westernmost" {
  var day = favor_scene(bellies(bibi: 70))
  spots = [at(10, 4), at(5, 8), at(11, 6), at(7, 6), at(9, 12)]
  day.land.mounds = spots.map(spot => Mound { at: spot, blind_sides: [] })
  day.land.mounds.swap(0, each(0..5))
  expect day.play_call() is :will_mind(:bibi, post) and post.at == at(7, 6)
}

test "a minder passes another mound, and goes back to its post after hiding" {
  var day = favor_scene(bellies(bibi: 80))
  day.play(:call)
  for _ in 0..2 {
    while day.sentries().is_empty() { day.play(:look) }
    expect day.meerkat(:bibi).at == at(9, 3) and day.minding?.who == :bibi

    // The nearest hole is at the foot of the other mound.
    day.member(:bibi).fright = 5
    day.repeat(:look, 5)
    expect day.meerkat(:bibi).at == at(8, 6)
  }
}

test "a minder doesn't give way to the player until its 40 beats are up" {
  var day = favor_scene(bellies(bibi: 80))
  day.play(:call)
  day.member(:you).at = at(9, 6)
  day.repeat(:watch, 39)
  expect day.sentries() == [:you, :bibi]
  day.play(:watch)
  expect day.sentries() == [:you] and day.minding is none
}

test "hunger ends a minding, unless a gift comes on that beat" {
  var day = favor_scene(bellies(bibi: 46))
  day.larder = Larder.new([(:scorpion, at(9, 7))], bellies(bibi: 46))
  for _ in 0..6 { _ = day.larder.dig(:you, at(9, 7)) }
  day.land.mounds.swap(0, 1)
  post = day.post(:bibi)
  day.member(:you).at = post
  day.play(:call)
  day.play(:look)
  action = each(Action.look, Action.give)
  day.play(action)
  is_fed = action is :give
  expect (day.minding is not none) == is_fed and day.sentries().has(:bibi) == is_fed
  expect day.debtors().has(:bibi) == is_fed
}

test "on the beat that a minding runs out or its minder turns hungry, the next can be called" {
  (belly, beats) = each((90, 40), (46, 2))
  var day = favor_scene(bellies(bibi: belly, kito: 80))
  _ = day.post(:bibi)
  day.owes[Int(Who.kito)] = false
  expect day.play_call() is :will_mind(:bibi, _)
  day.owes[Int(Who.kito)] = true
  for _ in 1..beats { expect day.play_call() == :already_minding(:bibi) }
  expect day.play_call() is :will_mind(:kito, _)
}

test "death ends a minding, and a wound doesn't" {
  var day = favor_scene(bellies(bibi: 80))
  day.play(:call)
  for hearts in [2, 1, 0] {
    day.strike(:kito, :eagle)
    expect day.minding is not none
    day.strike(:bibi, :eagle)
    expect (day.minding is not none) == (hearts > 0)
  }
}

test "dusk ends a minding" {
  var day = favor_scene(bellies(you: 90, bibi: 80))
  day.play(:call)
  _ = day.sleep(:first)
  expect day.minding is none and day.debtors() == [:kito, :moss, :zuri]
}

test "a minder is no longer shown at dusk, and its favor stays spent" {
  var game = staged_day([200; band.size], debtors: [:kito])
  while game.beats_left() > 10 { game.play(:look) }
  game.play(:call)
  expect game.minding()?.who == :kito
  wait_for_dusk(edit game)
  expect game.minding() is none
  game.wake()
  expect game.minding() is none and game.chart.debtors.is_empty()
}
