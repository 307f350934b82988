// The points so far, and who is ahead.
import ./fence { Fence, Outcome }
import ./sheep { Sheep }

// `points` has an entry for each fence. Sheep with the same total share a place.
pub data Standing { sheep: Sheep, points: List<Int>, total: Int, place: Int }

// A sheep that the host sent home from a fence. It plays no more, but keeps what it has won.
pub data SentHome { sheep: Sheep, fence_number: Int }

// The sheep that have a line in the standings.
pub fn contenders(flock: [Sheep], sent_home: [SentHome]) -> List<Sheep> {
  claim every sheep: Sheep {
    result.has(sheep) == (flock.has(sheep) or sent_home.any(gone => gone.sheep == sheep))
  }

  claim result.size == flock.size + sent_home.size

  flock + sent_home.map(gone => gone.sheep)
}

// Whether this sheep of the flock would keep its place by leaving. The last person does if others
// were sent home, since the match then ends in place of being deleted.
pub fn keeps_place(leaver_id: Str, flock: [Sheep], sent_home: [SentHome]) -> Bool {
  not sent_home.is_empty() and flock.all(sheep => sheep.id == leaver_id or not sheep.is_person())
}

// Ranks these sheep by their points at these fences, best first.
pub fn after(flock: [Sheep], fences: [Fence]) -> List<Standing> {
  claim is_permutation(result.map(standing => standing.sheep), flock)

  // A sheep is credited with its own points at each fence, and its total is their sum.
  claim every standing in result {
    standing.points.size == fences.size
      and standing.total == standing.points.sum()
      and every i, played in fences {
        is_scored_by(standing.sheep, standing.points[i], played.outcome())
      }
  }

  // A sheep's place is one after all those who have more points.
  claim every standing in result {
    standing.place == 1 + result.count(other => other.total > standing.total)
  }

  // Nobody is placed behind a sheep that they've beaten or tied with, or level with one they beat.
  claim every one in result {
    every other in result { (one.place < other.place) == (one.total > other.total) }
  }

  claim every i in 1..result.size { result[i - 1].total >= result[i].total }

  outcomes = fences.map(played => played.outcome())
  totals = flock.map(sheep => points_of(sheep, outcomes).sum())
  standings = List.filled_by(flock.size, i => Standing {
    sheep: flock[i],
    points: points_of(flock[i], outcomes),
    total: totals[i],
    place: 1 + totals.count(other => other > totals[i]),
  })

  standings.sorted_by(standing => standing.place)
}

pub fn winners(standings: [Standing]) -> List<Sheep> {
  standings.filter(standing => standing.place == 1).map(standing => standing.sheep)
}

// A sheep wins exactly when nobody has more points, so a match always has a winner.
pub proof fn the_most_points_wins(flock: [Sheep], fences: [Fence]) {
  spec ranked = after(flock, fences)
  claim winners(ranked)
    == ranked.filter(one => ranked.all(other => other.total <= one.total)).map(one => one.sheep)
  claim winners(ranked).is_empty() == flock.is_empty()

  filter_same(ranked, one => one.place == 1, one => ranked.all(other => other.total <= one.total))

  // Nobody beats the first in the list, so it wins.
  prove every i in 0..ranked.size { ranked[i].total <= ranked[0].total }
}

fn points_of(sheep: Sheep, outcomes: [Outcome]) -> List<Int> {
  outcomes.map(outcome => outcome.fates.first_where(it => it.sheep.id == sheep.id)?.points else 0)
}

// A sheep that wasn't at a fence scores nothing there.
spec fn is_scored_by(sheep: Sheep, points: Int, outcome: Outcome) -> Bool {
  if any fate in outcome.fates { fate.sheep.id == sheep.id } {
    any fate in outcome.fates { fate.sheep.id == sheep.id and fate.points == points }
  } else {
    points == 0
  }
}
