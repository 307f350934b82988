// Hosting a new match, and listing a person's own.
import calls
import server/backend { Tx, User }
import ../share/codes
import ../share/limits { FenceCount, Title }
import ../share/sheep { Sheep }
import ./access
import ./account
import ./game { Match }
import ./state { State }

pub data CurrentMatch { key code: Text, title: Text, sheep_count: Int, fence_count: Int }

export query current(user: User, db: State) -> List<CurrentMatch> {
  access.current_matches(db, user).map(((code, game)) => CurrentMatch {
    code,
    title: game.title,
    sheep_count: game.flock.size,
    fence_count: game.fence_count,
  })
}

// Returns the new match's code.
export mutation host(
  user: User,
  edit db: State,
  edit tx: Tx,
  title: Title,
  fence_count: FenceCount,
) -> Text {
  sheep = Sheep { id: user.id, name: account.name_of(db, user.id), color: 0 }
  code = unused_code(db)
  db.matches.insert(code, Match {
    title,
    host_id: user.id,
    fence_count,
    created: tx.now,
    flock: [sheep],
  })

  code
}

fn unused_code(db: State) -> Text {
  loop {
    code = codes.random_code()
    if not db.matches.has(code) { return code }
  }
}
