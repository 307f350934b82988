// What's true of the saved rows at all times. `State.invariants` tests these at each save and when
// a new release starts, and `State.rules` proves that no mutation can make them false.
import server/private_rows { Private }
import ../share/limits { max_sheep, min_sheep }
import ./game { Match }
import ./state { Choice, Standbys, State }

pub spec fn are_valid(db: State) -> Bool { has_valid_matches(db) and has_valid_choices(db) }

spec fn has_valid_matches(db: State) -> Bool {
  every code: Text {
    if db.matches.row(code) is some(game) { is_valid_match(game) }
  }
}

spec fn has_valid_choices(db: State) -> Bool {
  every key: (Text, Int, Text) {
    if db.choices.row(key) is some(sealed) {
      db.matches.row(key.0) is some(game)
        and is_in_place(sealed, game, key.1, key.2)
        and is_in_range(sealed, game, key.1)
    }
  }
}

pub spec fn has_all_standbys(db: State) -> Bool {
  every code: Text {
    if db.matches.row(code) is some(game) { has_standbys(code, game, db.standbys) }
  }
}

pub proof fn a_new_server_is_valid() { claim are_valid(State {}) and has_all_standbys(State {}) }

fn is_valid_match(game: Match) -> Bool {
  has_playable_size(game)
    and has_no_sheep_twice(game)
    and has_host(game)
    and keeps_to_fence_count(game)
    and has_picks_in_range(game)
}

pub fn has_playable_size(game: Match) -> Bool {
  game.flock.size <= max_sheep and (game.stage is not :choosing(_) or game.flock.size >= min_sheep)
}

pub fn has_no_sheep_twice(game: Match) -> Bool {
  every i in 0..game.flock.size {
    every j in 0..i { game.flock[i].id != game.flock[j].id }
  }
}

pub fn has_host(game: Match) -> Bool {
  game.flock.any(sheep => sheep.id == game.host_id and sheep.farm is none)
}

// A match only ends early if it's down to one sheep, or its last person left after others were sent
// home. That person stays in the flock, as its host.
pub fn keeps_to_fence_count(game: Match) -> Bool {
  is_given_up = not game.sent_home.is_empty()
    and game.flock.all(sheep => sheep.id == game.host_id or not sheep.is_person())
  match game.stage {
    :gathering => game.played.is_empty()
    :choosing(_) => game.played.size < game.fence_count
    :finished => game.played.size == game.fence_count
      or (game.played.size < game.fence_count and (game.flock.size < min_sheep or is_given_up))
  }
}

// A choice below 0 would lead without paying. This covers farm sheep too.
pub fn has_picks_in_range(game: Match) -> Bool {
  game.played.all(fence => fence.picks.all(pick => 0 <= pick.waits_for <= fence.picks.size))
}

// Without one, a sheep that dozed would stall its match.
pub fn has_standbys(code: Str, game: Match, standbys: Standbys) -> Bool {
  game.clock is none
    or game.flock.all(
      sheep => not sheep.is_person() or standbys.get((code, sheep.id))?.owner == sheep.id
    )
}

// A choice belongs to the sheep that it's filed under, at a turn that its match has reached.
pub fn is_in_place(sealed: Private<Choice>, game: Match, turn: Int, sheep_id: Str) -> Bool {
  sealed.owner == sheep_id and game.stage is not :gathering and turn <= game.turn
}

// The flock may have been larger at an earlier turn.
pub fn is_in_range(sealed: Private<Choice>, game: Match, turn: Int) -> Bool {
  most: Int = if turn == game.turn { game.flock.size } else { max_sheep }
  sealed.read(private_rows.read_as(sealed.owner)) is some(choice) and 0 <= choice.waits_for <= most
}
