// What a night costs, and what its box says.
import ./app
import ./game { quiet_day, staged_day, wait_for_dusk, world_of }
import ./seat { Seat, box_of, expect_all }

// Waits out a day that ends with so much in her belly, and returns the screen.
fn night_screen(today: Day, belly: Size, hearts: Size) -> Text {
  var evening = quiet_day(today, belly + 60, hearts)
  while evening.beats_left() > 1 { evening.play(:look) }
  var seat = Seat.of(app.resume(evening))
  seat.type(" ")
}

fn night_box(today: Day, belly: Size, hearts: Size) -> Text {
  box_of(night_screen(today, belly, hearts))
}

test "a belly that meets the need lasts the night, and the rest is kept" {
  spare = each(0, 7)
  var game = quiet_day(:first, 110 + spare)
  expect game.need() == 110
  wait_for_dusk(edit game)
  expect game.beat() == 180 and game.phase == :dusk(shortfall: 0)
  game.wake()
  expect game.today is :second and game.beat() == 0 and game.belly() == spare
  expect game.player().hearts == 3 and not world_of(game).meerkat(:kito).is_alive()
}

test "the need falls as the belly burns, so what she has to spare stays the same" {
  var game = quiet_day(:third, 150)
  while game.phase is :day {
    expect game.belly() - game.need() == 20
    game.play(:look)
  }
}

test "a hungry night costs a heart, and can be the last" {
  var game = quiet_day(:first, 109, hearts: 2)
  wait_for_dusk(edit game)
  expect game.phase == :dusk(shortfall: 1) and game.player().hearts == 1
  game.wake()
  wait_for_dusk(edit game)
  expect game.phase == :over(:starved)
}

test "a night costs a companion 35, and it wakes with the rest" {
  var game = staged_day(bellies(you: 200, bibi: 200, kito: 150, moss: 190, zuri: 160))
  wait_for_dusk(edit game)
  game.wake()
  expect Who.all.map(who => world_of(game).larder.belly(who))
    == bellies(you: 90, bibi: 105, kito: 55, moss: 95, zuri: 65)
  expect world_of(game).band.all(meerkat => meerkat.hearts == 3)
}

test "each meerkat wakes with the hearts that it had, and the lost stay lost" {
  at_dusk = hearts(you: 2, bibi: 1, kito: 0, moss: 2)
  var game = staged_day(bellies(you: 200, bibi: 0, kito: 0, moss: 90, zuri: 0), at_dusk)
  wait_for_dusk(edit game)
  game.wake()
  expect game.today is :second
  expect world_of(game).band.map(meerkat => meerkat.hearts) == at_dusk
  expect Who.all.filter(who => not world_of(game).meerkat(who).is_alive()) == [:kito]
}

test "a scorpion that's carried at dusk counts toward supper" {
  var day = scorpion_scene(bellies(you: 40))
  expect day.sleep(:first) == 0
  expect day.larder.belly(:you) == 8 and day.meerkat(:you).hearts == 3
}

test "a companion eats the scorpion that it carries at dusk, unless it's gone" {
  (hearts, belly) = each((1, 25), (0, 5))
  var day = scene([(:scorpion, at(26, 0))], bellies(you: 90, bibi: 40, kito: 0, moss: 0, zuri: 0))
  for _ in 0..6 { _ = day.larder.dig(:bibi, at(26, 0)) }
  day.member(:bibi).hearts = hearts + 1
  day.member(:bibi).lose_heart()
  _ = day.sleep(:first)
  expect day.larder.belly(:bibi) == belly
}

// ---- The night's box

test "the night's box says what a full belly has to spare" {
  expect night_box(:first, belly: 57, hearts: 2)
    .contains("You sleep warm and full, with 7 to spare for tomorrow.")
}

test "the rain's box counts the companions that are left, and gives the score" {
  screen = night_screen(:fifth, belly: 97, hearts: 2)
  expect_all(screen, ["Rain!", "Three companions are beside you.", "Score: 227"])
}

test "the rain's box begins by saying that the last night took a heart" {
  expect night_box(:fifth, belly: 70, hearts: 2)
    .starts_with("Your supper was 20 short. The cold night costs you a heart. You wake to thunder")
  expect night_box(:fifth, belly: 70, hearts: 2).contains("Score: 200")
  expect night_box(:fifth, belly: 90, hearts: 2).starts_with("You wake to thunder")
  expect night_box(:fifth, belly: 70, hearts: 1).starts_with("On night 5, there was too little")
}

test "any night's box says that it took a heart, and why, just when it did" (belly: u8) {
  (today, hearts) = (each(Day.all), each(1..=3))
  shortfall = today.supper - belly
  box = night_box(today, belly, hearts)
  is_fatal = shortfall > 0 and hearts == 1
  expect box.contains("too little in your belly") == is_fatal
  expect box.contains("heart") == (shortfall > 0 and not is_fatal)
  if box.contains("heart") {
    expect box.starts_with("Your supper was {shortfall} short. The cold night costs you a heart.")
  }

  expect not box.contains("…")
}
