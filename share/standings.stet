// The points so far, and who is ahead.
import ./fence { Fence, Outcome }
import ./sheep { Sheep }

// `points` has an entry for each fence. Sheep with the same total share a place.
pub data Standing { sheep: Sheep, points: List<Int>, total: Int, place: Int }

// Ranks the flock by its points at these fences, best first.
pub fn after(flock: [Sheep], fences: [Fence]) -> List<Standing> {
  outcomes = fences.map(played => played.outcome())
  totals = flock.map(sheep => points_of(sheep, outcomes).sum())
  standings = List.filled_by(flock.size, i => Standing {
    sheep: flock[i],
    points: points_of(flock[i], outcomes),
    total: totals[i],
    place: 1 + totals.count(other => other > totals[i]),
  })

  standings.sorted_by(standing => standing.place)
}

pub fn winners(standings: [Standing]) -> List<Sheep> {
  standings.filter(standing => standing.place == 1).map(standing => standing.sheep)
}

fn points_of(sheep: Sheep, outcomes: [Outcome]) -> List<Int> {
  outcomes.map(outcome => outcome.fates.first_where(it => it.sheep.id == sheep.id)?.points else 0)
}
