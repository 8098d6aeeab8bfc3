// Seasons that were recorded, to show that a change has left the play alone.
import ./bots
import ./game { Game, aim_bolt, world_of }

// Sums up where everyone was, what they did and how full they were, at every beat of ten seasons.
// The bot makes for the nearest hole, whatever it hears, and walks there if it may not bolt.
fn fingerprint(manner: bots.Manner, may_bolt: Bool = true) -> Int {
  var print = 0
  for seed in 0..10 {
    var game = Game.new(u32(seed))
    while game.phase is not :over(_) {
      action = bots.next_action(manner, game)
      nearest = game.land().nearest_hole(game.player().at)
      if action is :bolt and may_bolt { aim_bolt(edit game, nearest) }
      game.play(
        if action is :bolt and not may_bolt { bots.step_toward(game, nearest) } else { action }
      )
      var facts = world_of(game).prowlers.flat_map(predator => [predator.at.x, predator.at.y])
      for meerkat in world_of(game).band {
        facts += [meerkat.at.x, meerkat.at.y, Int(meerkat.job), meerkat.fright, meerkat.hearts]
        facts.push(world_of(game).larder.belly(meerkat.who))
      }

      for fact in facts { print = (print * 31 + fact) % 1_000_000_007 }
      game.wake()
    }
  }

  print
}

// None of these bots presses c.
test "without a call, and with every bolt for the nearest hole, seasons play out as recorded" {
  set_time_limit(120s)
  expect [bots.Manner.reckless, :timid, :freeloader, :neighborly].map(manner => fingerprint(manner))
    == [652623280, 760357231, 934148671, 644573365]
}

test "without b, seasons play out as recorded" {
  set_time_limit(120s)
  expect bots.Manner.all.map(manner => fingerprint(manner, may_bolt: false))
    == [74012911, 626684763, 652667668, 848446476, 560087424]
}
