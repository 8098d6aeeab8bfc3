// How predators come, and strike.
part of world

// A predator never arrives nearer than this to any meerkat.
const arrival_steps = 9

// How many extra beats of the lull pass in each beat of an unguarded deep dig.
const temptation = 8

fn World.move_predators(edit self) {
  claim spares_the_sheltered(@land, old @band, @band)
  claim keeps_jobs(old @band, @band)
  claim if (old self).tells_digger_of_no_loss() { @tells_digger_of_no_loss() }
  claim starts_no_companion_digging(old @band, @band)
  claim every i in 0..@larder.morsels.size {
    @larder.morsels[i].fate == (old @larder).morsels[i].fate
  }

  claim larder.only_meals(old @larder, @larder)
  claim keeps_living_minder(old self, self)

  for index in 0..@prowlers.size {
    invariant keeps_living_minder(old self, self)

    if @prowlers[index].hunt(@land, @band) is some(victim) {
      @strike(victim, @prowlers[index].species)
    }
  }

  @prowlers.retain(predator => not predator.has_gone())
  @next_arrival -= if @is_tempting() { 1 + temptation } else { 1 }
  if @next_arrival <= 0 { @admit_predator() }
}

// Predators are drawn to the sand that flies from a deep hole, when no peeping warns them off.
fn World.is_tempting(self) -> Bool {
  @prowlers.is_empty() and @band.any(meerkat => {
    meerkat.posture is :digging
      and @larder.buried_at(meerkat.at)?.kind == :grub
      and band.peeper(@band, meerkat) is none
  })
}

fn World.strike(edit self, who: Who, species: Species) {
  proved require @meerkat(who).is_alive()

  @stand_up(who)
  edit victim = @band[Int(who)]
  victim.fright = fright_beats
  victim.lose_heart()
  if victim.is_alive() { return @events.push(:wounded(who, species)) }

  @events.push(:taken(who, species))
  if @minding?.who == who { @minding = none }
}

// If the band is spread along every edge, the predator waits for a later beat.
fn World.admit_predator(edit self) {
  entrances = land.all_spots().filter(spot => {
    spot.is_on_edge()
      and @band.all(meerkat => not meerkat.is_alive() or meerkat.at.steps_to(spot) >= arrival_steps)
  })

  entrance = @rng.choice(entrances) else return
  species = @rng.choice(Species.all) else panic("there are species")
  @prowlers.push(Predator { species, at: entrance, came_from: entrance })
  @next_arrival = @rng.between(@lull / 2, @lull * 3 / 2)
}

// The rest of this file defines the terms that the claims use.

spec fn spares_the_sheltered(ground: Land, before: [Meerkat], after: [Meerkat]) -> Bool {
  after.size == before.size and every i in 0..before.size {
    after[i].at == before[i].at
      and after[i].hearts <= before[i].hearts
      and (after[i] == before[i] or not ground.holes.has(before[i].at))
  }
}

// Nobody has changed jobs, or gone on watch.
spec fn keeps_jobs(before: [Meerkat], after: [Meerkat]) -> Bool {
  after.size == before.size and every i in 0..before.size {
    after[i].job == before[i].job
      and (after[i].posture is not :watching(_) or after[i].posture == before[i].posture)
  }
}

// The minding is as it was, unless its minder has been killed.
spec fn keeps_living_minder(before: World, after: World) -> Bool {
  after.minding == before.minding
    or (after.minding is none
      and before.minding is some(was)
      and after.meerkat(was.who).posture is :lost)
}
