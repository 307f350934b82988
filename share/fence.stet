// One fence: its clover, what each sheep chose there, and the points that follow. Only the clover
// and the choices are saved, so a score can't disagree with them.
import ./sheep { Sheep }
import ./stampede { Wave }

const cost_of_leading = 1

// The clover that's posted on each side. The flock starts on the near one.
pub data Pasture { near: Size, far: Size }

// A choice that has been revealed. To wait for a whole flock's worth of others is never to jump.
// If the sheep `has_dozed`, it's their standby.
pub data Pick { sheep: Sheep, waits_for: Int, has_dozed: Bool = false }

pub data Fence { pasture: Pasture, picks: List<Pick> }

// How one side's clover was divided.
pub data Share { clover: Size, sheep_count: Size, per_sheep: Size, discarded: Size }

// How a fence went for one sheep.
pub data Fate { sheep: Sheep, waits_for: Int, wave: Wave, clover: Size, points: Int }

// `fates` is in the same order as the fence's picks.
pub data Outcome { near: Share, far: Share, fates: List<Fate> }

pub fn share(clover: Size, sheep_count: Size) -> Share {
  claim result.clover == clover and result.sheep_count == sheep_count
  claim result.per_sheep * sheep_count + result.discarded == clover

  // Nothing is discarded that could have gone round once more.
  claim if sheep_count > 0 { result.discarded < sheep_count }

  if sheep_count == 0 {
    return Share { clover, sheep_count, per_sheep: 0, discarded: clover }
  }

  Share { clover, sheep_count, per_sheep: clover / sheep_count, discarded: clover % sheep_count }
}

pub fn Fence.outcome(self) -> Outcome {
  spec jumps = stampede.run(@picks.map(pick => pick.waits_for))
  claim result.far == share(@pasture.far, jumps.count(wave => wave is not none))
  claim result.near == share(@pasture.near, jumps.count(wave => wave is none))
  claim result.fates.size == @picks.size

  // Each sheep eats its share of the side that it ends up on, and only a leader pays a point.
  claim every i, fate in result.fates {
    fate.sheep == @picks[i].sheep
      and fate.waits_for == @picks[i].waits_for
      and fate.wave == jumps[i]
      and fate.clover == (if jumps[i] is none { result.near } else { result.far }).per_sheep
      and fate.points == fate.clover - (if @picks[i].waits_for == 0 { 1 } else { 0 })
  }

  // Whatever the others do, a sheep that doesn't lead can't lose points.
  claim every fate in result.fates {
    fate.points >= -1 and (fate.waits_for == 0 or fate.points >= 0)
  }

  // Nobody goes first for free, and nobody pays without going first.
  claim if @picks.all(pick => pick.waits_for >= 0) {
    every fate in result.fates { (fate.wave == 1) == (fate.points == fate.clover - 1) }
  }

  waves = stampede.run(@picks.map(pick => pick.waits_for))
  far = share(@pasture.far, waves.count(wave => wave is not none))
  near = share(@pasture.near, waves.count(wave => wave is none))
  fates = List.filled_by(@picks.size, i => {
    clover = if waves[i] is none { near.per_sheep } else { far.per_sheep }
    fate_of(@picks[i], waves[i], clover)
  })

  Outcome { near, far, fates }
}

pub fn Fence.dozers(self) -> List<Sheep> {
  @picks.filter(pick => pick.has_dozed).map(pick => pick.sheep)
}

fn fate_of(pick: Pick, wave: Wave, clover: Size) -> Fate {
  cost = if pick.waits_for == 0 { cost_of_leading } else { 0 }
  Fate { sheep: pick.sheep, waits_for: pick.waits_for, wave, clover, points: clover - cost }
}

pub fn Outcome.wave_count(self) -> Int { @fates.filter_map(fate => fate.wave).max() else 0 }
