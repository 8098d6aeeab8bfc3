// Bots play whole seasons, and each beat is checked against a model of the rules.
import ./band { Who }
import ./bots
import ./escape { expected_hole }
import ./game { Game, world_of }
import ./land { Spot }
import ./trails { Trails }
import ./world { Action, Event, Minding, Reply, World }

fn is_near(a: Spot, b: Spot, range: Int) -> Bool {
  (a.x - b.x).pow(2) + (a.y - b.y).pow(2) <= range * range
}

// Bellies gain only meals, hearts go only to strikes, and nobody digs or watches where it can't.
fn expect_fair_beat(before: World, after: World) {
  for who in Who.all {
    was = before.meerkat(who)
    now = after.meerkat(who)
    belly = after.larder.belly(who)
    var gained = 0
    for index, morsel in after.larder.morsels {
      earlier = before.larder.morsels[index]
      if earlier.fate is :eaten(_) { expect morsel == earlier }
      if morsel.fate == :eaten(who) and morsel != earlier { gained += morsel.kind.food }
    }

    burned = if after.beat % 3 == 0 { 1 } else { 0 }
    expect belly == max(before.larder.belly(who) - burned, 0) + gained
    if not was.is_alive() { expect not now.is_alive() and gained == 0 }
    if now.posture is :digging { expect after.larder.buried_at(now.at) is not none }
    if now.posture is :watching(blind_sides) {
      expect after.land.mound_at(now.at)?.blind_sides == blind_sides
      expect who is :you or belly > 45
    }

    // A heart is lost to a strike, and to nothing else.
    strikes = after.events.count(
      event => event is :wounded(victim, _) | :taken(victim, _) and victim == who
    )
    expect now.hearts == was.hearts - strikes
    if was.job is :forage and now.job is :guard { expect belly >= 60 }
  }
}

fn expect_new_food_was_seen(before: Game, after: Game) {
  for morsel in after.chart.morsels {
    expect before.chart.morsels.has(morsel) or after.player().sees(morsel.at)
  }
}

// Works out each companion's job from nothing but its own belly and the peeping that it could hear
// at its turn, when those before it had moved and those after it hadn't. A minder gives way to
// nobody.
fn expect_own_choices(before: World, after: World) {
  // A strike knocks its victim off watch, and so hides what the others had heard.
  if after.events.any(event => event is :wounded(_, _) | :taken(_, _)) { return }

  for turn, was in before.band {
    if was.who is :you or not was.is_alive() { continue }
    burned = if after.beat % 3 == 0 { 1 } else { 0 }
    gift = if after.events.has(:gave_scorpion(was.who)) { 20 } else { 0 }
    belly = max(before.larder.belly(was.who) - burned, 0) + gift
    others = after.band[..turn] + before.band[turn + 1..]
    hears_peeping =
      others.any(other => other.posture is :watching(_) and is_near(was.at, other.at, 14))
    is_fed_enough = if was.job is :guard { belly > 45 } else { belly >= 60 }
    is_minder = after.minding?.who == was.who
    expect (after.band[turn].job is :guard) == (is_fed_enough and (is_minder or not hears_peeping))
  }
}

// A companion that hears an alarm runs 2 steps toward the nearest hole, whatever it was doing.
// Only a minder's own soft call leaves it up.
fn expect_alarms_heeded(before: World, after: World) {
  for who in band.companions {
    was = before.meerkat(who)
    now = after.meerkat(who)
    heeded = before.alarms().filter(alarm => alarm.caller.who != who or not before.is_soft(alarm))
    if now.is_alive() and heeded.any(alarm => is_near(was.at, alarm.caller.at, 14)) {
      steps_left = before.land.holes.map(hole => was.at.steps_to(hole)).min() else panic("no holes")
      expect after.land.holes.map(hole => now.at.steps_to(hole)).min() == max(steps_left - 2, 0)
      expect now.posture is :upright
    }
  }
}

// Returns how the log's line about that event begins, if the player should be told of it.
fn opening_for(event: Event, day: World) -> Text? {
  match event {
    :ate(:you, kind) => "You eat a {kind.name}"
    :ate(who, kind) => {
      is_seen = day.meerkat(:you).sees(day.meerkat(who).at)
      if kind is :grub and is_seen { "{who.title} hauls up" } else { none }
    }
    :caught_scorpion(who) => if who is :you { "You have a scorpion" } else { none }
    :got_first(who, kind) => "{who.title} gets the {kind.name} first."
    :gave_scorpion(who) => "{who.title} crunches up"
    :owes_favor(who) => "{who.title} owes you a favor."
    :called(:will_mind(who, _)) => "{who.title} will mind you."
    :called(:already_minding(who)) => "{who.title} is already minding you."
    :called(:no_mound_sees) => "No mound can see this spot."
    :called(:no_debtor) => "Nobody in earshot owes you a favor."
    :called(:too_hungry(who)) => "{who.title} is too hungry to watch."
    :called(:too_near_dusk(who)) => "It's too near dusk for {who.title} to mind you."
    :wounded(:you, species) | :taken(:you, species) => "The {species.name}"
    :wounded(who, _) => "{who.title} screams: mauled"
    :taken(who, _) => "{who.title} screams, and is gone"
  }
}

// The log gains the events that she could tell of, and then any change in what she hears.
fn expect_true_log(before: Game, after: Game) {
  day = world_of(after)
  var openings = day.events.filter_map(event => opening_for(event, day))
  match (before.last_sound(), after.last_sound()) {
    (:bark(_), :bark(_)) | (:soft_call(_), :soft_call(_)) => {}
    (_, :soft_call(call)) => openings.push("{call.caller.title} calls softly")
    (_, :bark(bark)) => openings.push("{bark.caller.title} bark")
    (:silence, :peep(who) | :ragged_peep(who)) => openings.push("{who.title} is peeping")
    (:peep(_) | :ragged_peep(_), :silence) => openings.push("The peeping has stopped")
    else => {}
  }

  added = after.lines[before.lines.size..]
  expect added.size == openings.size
  for index, line in added { expect line.text.starts_with(openings[index]) }
}

fn expect_true_peeping(game: Game) {
  sentries = world_of(game).band
    .filter(other => other.who is not :you and other.posture is :watching(_))
    .filter(other => is_near(game.player().at, other.at, 14))
  match game.last_sound() {
    :silence => expect sentries.is_empty()
    :peep(who) | :ragged_peep(who) => expect sentries.any(sentry => sentry.who == who)
    :soft_call(_) | :bark(_) => expect not world_of(game).alarms().is_empty()
  }
}

// With her head up she knows of every loss, of her favors and her minder, and that a companion has
// left a place in earshot.
fn expect_true_glimpses(game: Game) {
  if game.player().posture is :digging { return }

  day = world_of(game)
  expect game.minding() == day.minding
  for who in band.companions {
    is_debtor = day.owes[Int(who)] and day.meerkat(who).is_alive()
    expect game.chart.debtors.has(who) == is_debtor
  }

  for glimpse in game.chart.companions {
    expect glimpse.meerkat.is_alive() == day.meerkat(glimpse.meerkat.who).is_alive()
    if glimpse.beat < game.beat() and is_near(game.player().at, glimpse.meerkat.at, 14) {
      expect glimpse.has_left
    }
  }
}

// Works out what comes of a call from the rules' words, and from the world before its beat.
fn expected_reply(day: World) -> Reply {
  burned = if (day.beat + 1) % 3 == 0 { 1 } else { 0 }
  bellies = Who.all.map(who => max(day.larder.belly(who) - burned, 0))
  if day.minding is some(minding) and minding.beats_left > 1 and bellies[Int(minding.who)] > 45 {
    return :already_minding(minding.who)
  }

  spot = day.meerkat(:you).at
  lookouts = day.land.mounds.filter(mound => bots.overlooks(mound, spot))
  if lookouts.is_empty() { return :no_mound_sees }

  debtors = day.band
    .filter(other => day.owes[Int(other.who)] and other.is_alive() and is_near(spot, other.at, 14))
    .sorted_by(other => (-bellies[Int(other.who)], Int(other.who)))
  for other in debtors {
    if bellies[Int(other.who)] >= if other.job is :guard { 46 } else { 60 } {
      posts = lookouts.sorted_by(mound => (other.at.steps_to(mound.at), mound.at.y, mound.at.x))
      if other.at.steps_to(posts[0].at) >= 180 - (day.beat + 1) { return :too_near_dusk(other.who) }
      return :will_mind(other.who, post: posts[0])
    }
  }

  if debtors.is_empty() { :no_debtor } else { :too_hungry(debtors[0].who) }
}

// Favors come only from gifts and from grubs on her watch, and go only to pay for a minding.
fn expect_fair_favors(before: World, action: Action, after: World) {
  var owes = before.owes, minding = copy before.minding
  if edit minding is some(going) { going.beats_left -= 1 }
  if action is :call {
    reply = expected_reply(before)
    expect after.events[0] == :called(reply)
    if reply is :will_mind(who, post) {
      (owes[Int(who)], minding) = (false, Minding { who, post, beats_left: 40 })
    }
  }

  for who in band.companions {
    is_heard = is_near(after.meerkat(who).at, after.meerkat(:you).at, 14)
    has_earned = after.events.has(:gave_scorpion(who))
      or (action is :watch and is_heard and after.events.has(:ate(who, :grub)))
    expect after.events.has(:owes_favor(who)) == (has_earned and not owes[Int(who)])
    if has_earned { owes[Int(who)] = true }
  }

  expect after.owes == owes
  some(going) = minding else {
    expect after.minding is none
    return
  }

  (was, now) = (before.meerkat(going.who), after.meerkat(going.who))
  if going.beats_left == 0 or not now.is_alive() or now.job is :forage {
    expect after.minding is none
    expect going.beats_left == 0 or not now.is_alive() or before.larder.belly(now.who) <= 46
    return
  }

  // Unless it's hiding or has been struck, the minder is a step nearer its post, or on watch there.
  expect after.minding == going and after.larder.belly(now.who) > 45
  if was.fright == 0 and now.fright == 0 {
    expect now.at.steps_to(going.post.at) == max(was.at.steps_to(going.post.at) - 1, 0)
    expect (now.posture is :watching(_)) == (was.at == going.post.at)
  }
}

// A stalker begins its rush just when someone barks at it.
fn expect_rush_only_at_bark(before: World, after: World) {
  // A strike ends a stalk too, and so does the end of a hunter's patience.
  if after.events.any(event => event is :wounded(_, _) | :taken(_, _)) { return }

  player = before.meerkat(:you).at
  for hunter in before.prowlers.filter(hunter => hunter.mood is :stalking and hunter.patience > 0) {
    is_barked_at = before.band.any(caller => {
      is_soft = before.minding?.who == caller.who
        and caller.posture is :watching(_)
        and not is_near(caller.at, hunter.at, 4)
        and not is_near(player, hunter.at, 4)
        and not before.land.holes.has(player)
      caller.sees(hunter.at) and not is_soft
    })

    // No two arrive on one beat, so a stalker is known by its patience.
    stalks_on =
      after.prowlers.any(later => later.mood is :stalking and later.patience == hunter.patience - 1)
    expect stalks_on == not is_barked_at
  }
}

// `kept` is the hole of a bolt that was under way. Returns the same for the next beat.
fn expect_true_bolt(before: Game, action: Action, after: Game, kept: Spot?) -> Spot? {
  (from, holes) = (before.player().at, before.land().holes)
  goal = kept else expected_hole(before)
  expect before.bolt_hole() == if holes.has(from) { none } else { goal }
  expect holes.all(hole => from.steps_to(goal) <= from.steps_to(hole) + 2)
  if action is not :bolt { return none }

  expect after.player().at == from.toward(goal, 2)
  if holes.has(after.player().at) { none } else { goal }
}

// Every so often the bot's choice is replaced by a whim. Returns how many soft calls she heard.
fn play_checked_season(seed: u32, manner: bots.Manner, whims: [Action]) -> Int {
  var game = Game.new(seed), turn = 0, soft_calls = 0
  var kept: Spot? = none, trails = Trails.new()
  while game.phase is not :over(_) {
    turn += 1
    is_whim = turn % 7 == 0 and not whims.is_empty()
    before = copy game
    action = if is_whim { whims[turn / 7 % whims.size] } else { bots.next_action(manner, game) }
    game.play(action)
    if game.beat() > before.beat() { kept = expect_true_bolt(before, action, game, kept) }
    if game.phase is not :day {
      expect game.bolt_hole() is none
      trails.expect_no_pacing()
      (kept, trails) = (none, Trails.new())
    } else if game.beat() > before.beat() {
      (was, now) = (world_of(before), world_of(game))
      expect_fair_beat(was, now)
      expect_new_food_was_seen(before, game)
      expect_true_peeping(game)
      expect_true_glimpses(game)
      expect_true_log(before, game)
      expect_own_choices(was, now)
      expect_alarms_heeded(was, now)
      expect_fair_favors(was, action, now)
      expect_rush_only_at_bark(was, now)
      trails.record(now)
      if game.last_sound() is :soft_call(_) { soft_calls += 1 }
    }

    game.wake()
  }

  soft_calls
}

test "every beat of a season keeps the rules" (
  seed: u32,
  manner: bots.Manner,
  whims: List<Action>,
) {
  set_time_limit(120s)
  _ = play_checked_season(seed, manner, whims)
}

test "every beat of a season that's full of calls keeps the rules" {
  set_time_limit(120s)
  whims: List<Action> = if each(true, false) { [:call] } else { [] }
  var soft_calls = 0
  for seed in 0..30 {
    soft_calls += play_checked_season(u32(seed), :calling, whims)
  }

  expect soft_calls > 30
}
