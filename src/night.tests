import ./app
import ./game
import ./seat { Seat, box_of, expect_all }

// Waits out a day that ends with so much in her belly, and returns the screen.
fn night_screen(today: Day, belly: Size, hearts: Size) -> Text {
  var evening = game.quiet_day(today, belly + 60, hearts)
  while evening.beats_left() > 1 { evening.play(:look) }
  var seat = Seat.of(app.resume(evening))
  seat.type(" ")
}

fn night_box(today: Day, belly: Size, hearts: Size) -> Text {
  box_of(night_screen(today, belly, hearts))
}

test "the night's box says what a full belly has to spare" {
  expect night_box(:first, belly: 57, hearts: 2)
    .contains("You sleep warm and full, with 7 to spare for tomorrow.")
}

test "the rain's box counts the companions that are left, and gives the score" {
  screen = night_screen(:fifth, belly: 97, hearts: 2)
  expect_all(screen, ["Rain!", "Three companions are beside you.", "Score: 227"])
}

test "the rain's box begins by saying that the last night took a heart" {
  expect night_box(:fifth, belly: 70, hearts: 2)
    .starts_with("Your supper was 20 short. The cold night costs you a heart. You wake to thunder")
  expect night_box(:fifth, belly: 70, hearts: 2).contains("Score: 200")
  expect night_box(:fifth, belly: 90, hearts: 2).starts_with("You wake to thunder")
  expect night_box(:fifth, belly: 70, hearts: 1).starts_with("On night 5, there was too little")
}

test "any night's box says that it took a heart, and why, just when it did" (belly: u8) {
  (today, hearts) = (each(Day.all), each(1..=3))
  shortfall = today.supper - belly
  box = night_box(today, belly, hearts)
  is_fatal = shortfall > 0 and hearts == 1
  expect box.contains("too little in your belly") == is_fatal
  expect box.contains("heart") == (shortfall > 0 and not is_fatal)
  if box.contains("heart") {
    expect box.starts_with("Your supper was {shortfall} short. The cold night costs you a heart.")
  }

  expect not box.contains("…")
}
