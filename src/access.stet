// Who may see and do what. Queries and mutations get their rows from these functions, and don't
// test the user themselves.
import server/backend { User }
import ./game { Match }
import ./state { State }

// The user's unfinished matches with their codes, newest first.
pub fn current_matches(db: State, user: User) -> List<(Text, Match)> {
  db.matches.all_by(it => it.current).under(user.id).reversed().to_list()
}
