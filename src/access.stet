// Who may see and do what. Queries and mutations get their rows from these functions, and don't
// test the user themselves.
import calls
import server/backend { User }
import ./game { Match }
import ./state { State }

// The user's unfinished matches with their codes, newest first.
pub fn current_matches(db: State, user: User) -> List<(Text, Match)> {
  db.matches.all_by(it => it.current).under(user.id).reversed().to_list()
}

// A match that the user is in. A stranger can't tell it from one that doesn't exist.
pub fn own_match(db: State, user: User, code: Str) -> Match {
  claim if succeeds { result.has_sheep(user.id) }

  if db.matches.get(code) is some(game) and game.has_sheep(user.id) { return game }
  fail calls.not_found("You aren't in this match.")
}

pub fn is_host(user: User, game: Match) -> Bool { game.host_id == user.id }

pub fn hosted_match(db: State, user: User, code: Str) -> Match {
  game = own_match(db, user, code)
  if not is_host(user, game) { fail calls.forbidden("Only the host can do that.") }
  game
}

// Whoever has a match's code is invited to it. Show them no more of it than the invitation.
pub fn invited_match(db: State, _user: User, code: Str) -> Match {
  db.matches.get(code) else fail calls.not_found("No match has that code.")
}
