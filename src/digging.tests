// Digging up a morsel, and who gets one that several dig for.
import ./bots
import ./game { Game, world_of }
import ./news
import ./seat { Seat, expect_all }

// Plays a beat. If a companion gets the morsel that she's digging for, the log has to say so, and
// mustn't otherwise. This goes by where the morsel went, and not by the world's events.
fn play_and_check_loss(edit game: Game, action: Action) -> Kind? {
  wanted = world_of(game).larder.morsels
    .find_where(morsel => action is :dig and morsel == game.underfoot())
  told = game.lines.size
  game.play(action)
  added = game.lines[told..].map(line => copy line.text)
  if wanted is some(index)
      and world_of(game).larder.morsels[index]
        is Morsel { kind, fate: :carried(who) | :eaten(who), .. }
      and who is not :you {
    expect added.filter(text => text.starts_with(who.title) and text.contains(kind.name))
      == ["{who.title} gets the {kind.name} first."]
    return kind
  }

  expect not added.any(text => text.contains("first."))
  none
}

test "a grub takes a long dig, and is eaten as it comes up" {
  var day = scene([(:grub, at(10, 8))])
  day.repeat(:dig, 14)
  expect day.meerkat(:you).posture is :digging and day.larder.belly(:you) == 26
  day.play(:dig)
  expect day.meerkat(:you).posture is :upright and day.larder.belly(:you) == 61
  expect day.play(:dig) fails :nothing_buried
}

test "looking up costs some of the dig" {
  var day = scene([(:grub, at(10, 8))])
  day.repeat(:dig, 6)
  day.repeat(:look, 2)
  expect day.larder.buried_at(at(10, 8))?.dug == 2
}

test "a scorpion is carried until it's eaten, and stops you digging" {
  var day = scene([(:scorpion, at(10, 8)), (:beetle, at(11, 8))])
  expect day.play(:eat) fails :no_scorpion
  day.repeat(:dig, 6)
  day.play(:walk(:east))
  expect day.play(:dig) fails :mouth_full
  expect day.larder.belly(:you) == 28 and day.beat == 7
  day.play(:eat)
  expect day.larder.belly(:you) == 48
}

// ---- The player's hole is hers

test "a companion on the player's spot goes off to other food, whether her head is up or down" {
  var day = scene([(:scorpion, at(10, 8)), (:beetle, at(13, 8))])
  day.member(:bibi).at = at(10, 8)
  day.repeat(each(:look, :dig), 5)
  expect day.larder.morsels.map(morsel => morsel.fate) == [:buried, :eaten(:bibi)]
}

test "a companion that has lifted its head can't start again where the player stands" {
  var day = scene([(:scorpion, at(10, 8))])
  day.member(:bibi) = Meerkat { who: :bibi, at: at(10, 8), posture: :digging }
  day.play(:look)
  expect day.larder.morsels[0].dug == 1
  day.stand_up(:bibi)
  day.repeat(:look, 10)
  expect day.larder.morsels[0].dug == 0
}

test "a passing companion leaves me the scorpion that I'm digging for" {
  var seat = Seat.new(6)
  _ = seat.type("\rlklkd")
  _ = seat.wait(20)
  expect_all(seat.type(""), ["Dusk in 170", "§ in your mouth"])
}

test "a passing companion leaves me the grub that I'm digging for" {
  var seat = Seat.new(5)
  _ = seat.type("\rhhhhd")
  _ = seat.wait(20)
  expect_all(seat.type(""), ["Dusk in 162", "ALARM! Jackal", " 1 to go"])
  expect_all(seat.type("d"), ["Dusk in 161", "You eat a grub", " 60 of "])
}

// ---- Shared holes

test "a hole that the player has walked away from is anyone's, and companions share it" {
  var day = scene([(:scorpion, at(10, 8))])
  day.repeat(:dig, 5)
  day.member(:bibi).at = at(10, 8)
  day.member(:kito).at = at(10, 8)
  day.play(:walk(:east))
  expect day.larder.morsels[0].dug == 3
  day.repeat(:look, 2)
  expect day.events == [:caught_scorpion(:bibi)]
}

test "when the whole band digs one hole, one of them eats" {
  var day = scene([(:scorpion, at(10, 8))])
  for edit meerkat in day.band { (meerkat.at, meerkat.posture) = (at(10, 8), :digging) }
  day.repeat(:dig, 2)
  day.play(:eat)
  expect Who.all.map(who => day.larder.belly(who))
    == bellies(you: 49, bibi: 29, kito: 29, moss: 29, zuri: 29)
  expect day.band.all(meerkat => meerkat.posture is :upright)
}

test "the last scoop wins a morsel of any kind, and the player is told once that she lost" {
  kind = each(Kind.all)
  var day = scene([(kind, at(10, 8))], bellies(bibi: 5))
  for _ in 2..kind.depth { _ = day.larder.dig(:bibi, at(10, 8)) }
  day.member(:bibi) = Meerkat { who: :bibi, at: at(10, 8), posture: :digging }
  day.play(:dig)
  expect news.of_beat(day, :silence, :silence).map(line => copy line.text)
    == ["Bibi gets the {kind.name} first."]
  day.play(:look)
  expect day.larder.morsels[0].fate == :eaten(:bibi)
  expect news.of_beat(day, :silence, :silence).is_empty()
}

test "a companion that was digging first may win, and the log says so" {
  var seat = Seat.new(2, has_clock: false)
  screen = seat.type("\r  hhhhjdd")
  expect_all(screen, ["Dusk in 171", "Kito gets the scorpion first."])
  expect not seat.app.game.has_scorpion()
}

// She follows the diggers about, and digs in their holes on most beats.
test "one line tells her of each morsel that she's beaten to" {
  var lost = Set<Kind>()
  for seed in 0..30 {
    var game = Game.new(u32(seed))
    while game.phase is :day {
      from = game.player().at
      rival = world_of(game).band
        .filter(other => other.who is not :you and other.posture is :digging)
        .min_by(other => from.steps_to(other.at))
      action: Action = if game.has_scorpion() {
        :eat
      } else if game.underfoot() is not none {
        if game.beat() % 7 == 0 { :look } else { :dig }
      } else {
        bots.step_toward(game, rival?.at else from)
      }

      if play_and_check_loss(edit game, action) is some(kind) { lost.add(kind) }
    }
  }

  // A beetle that another has begun is gone on the beat that she arrives. The test of the last
  // scoop has that kind.
  expect lost.has(:scorpion) and lost.has(:grub)
}
