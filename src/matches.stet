// Hosting a new match, and listing a person's own.
import calls
import server/backend { Tx, User }
import ../share/codes
import ../share/limits { FenceCount, Title }
import ./access
import ./account
import ./game { Match }
import ./lobby
import ./state { State }

pub data CurrentMatch { key code: Text, title: Text, sheep_count: Int, fence_count: Int }

export query current(user: User, db: State) -> List<CurrentMatch> {
  access.current_matches(db, user).map(((code, game)) => CurrentMatch {
    code,
    title: game.title,
    sheep_count: game.flock.size,
    fence_count: game.fence_count,
  })
}

// Returns the new match's code.
export mutation host(
  user: User,
  edit db: State,
  edit tx: Tx,
  title: Title,
  fence_count: FenceCount,
) -> Text {
  code = unused_code(db)
  lobby.enter(edit db, user, code, Match { title, host_id: user.id, fence_count, created: tx.now })
  code
}

fn unused_code(db: State) -> Text {
  loop {
    code = codes.random_code()
    if not db.matches.has(code) { return code }
  }
}
