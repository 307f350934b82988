// What's true of the saved rows at all times. `State.invariants` tests these at each save and when
// a new release starts, and `State.rules` proves that no mutation can make them false.
import ../share/limits { max_sheep, min_sheep }
import ./game { Match }
import ./state { State }

pub spec fn are_valid(db: State) -> Bool {
  every code: Text {
    if db.matches.row(code) is some(game) { is_valid_match(game) }
  }
}

pub proof fn a_new_server_is_valid() { claim are_valid(State {}) }

fn is_valid_match(game: Match) -> Bool {
  has_playable_size(game)
    and has_no_sheep_twice(game)
    and has_host(game)
    and keeps_to_fence_count(game)
}

pub fn has_playable_size(game: Match) -> Bool {
  game.flock.size <= max_sheep and (game.stage is not :choosing(_) or game.flock.size >= min_sheep)
}

pub fn has_no_sheep_twice(game: Match) -> Bool {
  every i in 0..game.flock.size {
    every j in 0..i { game.flock[i].id != game.flock[j].id }
  }
}

pub fn has_host(game: Match) -> Bool {
  game.flock.any(sheep => sheep.id == game.host_id and sheep.farm is none)
}

// A match only ends early if it's down to one sheep.
pub fn keeps_to_fence_count(game: Match) -> Bool {
  match game.stage {
    :gathering => game.played.is_empty()
    :choosing(_) => game.played.size < game.fence_count
    :finished => game.played.size == game.fence_count
      or (game.played.size < game.fence_count and game.flock.size < min_sheep)
  }
}
