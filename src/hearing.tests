// The peeping, as the player hears it. For barks and soft calls, see alarms.tests.
import ./bots
import ./game { staged_day }
import ./season
import ./world { bellies, hearts }

test "a shift is heard as steady peeping, which turns ragged before it ends" {
  var game = staged_day(season.first_bellies)
  for _ in 0..92 { game.play(:look) }
  var sounds = copy game.sounds
  sounds.dedup()
  expect sounds.first_items(3) == [:silence, :peep(:bibi), :ragged_peep(:bibi)]
  expect sounds[3] != :ragged_peep(:bibi)
}

test "a digger hears silence on the very beat that the sentry quits" {
  var game =
    staged_day(bellies(bibi: 60, kito: 0, moss: 0, zuri: 0), hearts(kito: 0, moss: 0, zuri: 0))
  grub = game.chart.morsels.first_where(morsel => morsel.kind is :grub) else panic("no grub")
  while game.player().at != grub.at { game.play(bots.step_toward(game, grub.at)) }
  while game.beat() < 40 { game.play(:look) }
  for _ in 0..4 { game.play(:dig) }
  expect game.last_sound() == :ragged_peep(:bibi)
  game.play(:dig)
  expect game.player().posture is :digging and game.last_sound() is :silence
}
