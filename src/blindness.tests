// While the player digs, she's shown nothing new.
import ./bots
import ./game { Game, world_of }
import ./land
import ./map_view
import ./seat { Seat, Snapshot, map_cells, map_of, marked_holes }
import ./view { expect_true_way }

// A beat that she began and ended with her head down.
data BlindBeat { before: Snapshot, after: Snapshot }

fn is_blind(snapshot: Snapshot) -> Bool {
  snapshot.game.phase is :day and snapshot.game.player().posture is :digging
}

fn blind_beats(day: [Snapshot]) -> List<BlindBeat> {
  var beats = List<BlindBeat>()
  for index in 1..day.size {
    (before, after) = (day[index - 1], day[index])
    if is_blind(before) and is_blind(after) { beats.push(BlindBeat { before, after }) }
  }

  beats
}

// What the roster says of the companions, without the ages of the sightings, which do count up.
fn roster_of(screen: Str) -> List<List<Char>> {
  screen.lines()[7..=land.height].map(line => {
    copy line.cut_text(" seen ").0.pad_end(80).char_list()[map_view.columns..]
  })
}

fn expect_still_map_and_roster(beats: [BlindBeat]) {
  for BlindBeat { before, after } in beats {
    (was, now) = (before.frame.text(), after.frame.text())
    expect map_of(now) == map_of(was) and map_cells(after.frame) == map_cells(before.frame)
    expect roster_of(now) == roster_of(was) and now.contains("you're blind")
  }
}

test "through a whole season, the map and the roster stay still in every dig" {
  set_time_limit(120s)
  var seat = Seat.new(u32(each(1..4)), has_clock: false), beats = List<BlindBeat>()
  while seat.app.game.phase is not :over(_) { beats += blind_beats(seat.play_day(:reckless)) }
  expect_still_map_and_roster(beats)
  expect beats.size > 20
}

// The blind beats in the first days of these seasons.
fn first_digs(seeds: [u32], manner: bots.Manner) -> List<BlindBeat> {
  seeds.flat_map(seed => blind_beats(Seat.new(seed, has_clock: false).play_day(manner)))
}

test "the map and the roster stay still in a dig, with a sentry, a minder or neither" {
  set_time_limit(120s)
  manner = each(bots.Manner.reckless, :freeloader, :neighborly, :calling)
  beats = first_digs(bots.sample_seeds(manner), manner)
  expect_still_map_and_roster(beats)
  expect beats.size > 60
}

test "an alarm in a dig changes b's hole and the way there, and not the map" {
  set_time_limit(120s)
  beats = first_digs([1, 2, 3, 4, 5, 6, 7, 8], :reckless)
  expect_still_map_and_roster(beats)
  for beat in beats {
    (game, screen) = (beat.after.game, beat.after.frame.text())
    expect_true_way(game, screen)
    expect marked_holes(screen).all(hole => hole == game.bolt_hole())
  }

  expect beats.any(beat => beat.after.game.bolt_hole() != beat.before.game.bolt_hole())
  expect beats.any(beat => beat.after.frame.text().contains("[]"))
}

test "a scream names the species to a digger, and puts nothing on her map" {
  var screams = 0
  for seed in 1..=10 {
    var game = Game.new(u32(seed))
    while game.phase is not :over(_) {
      chart = copy game.chart
      game.play(bots.next_action(:reckless, game))
      for event in world_of(game).events {
        :wounded(who, species) | :taken(who, species) = event else continue
        if game.player().posture is not :digging { continue }

        screams += 1
        expect game.chart == chart
        expect game.lines.any(line => {
          line.beat == game.beat()
            and line.text.starts_with("{who.title} screams")
            and line.text.contains(species.name)
        })
      }

      game.wake()
    }
  }

  expect screams > 0
}
