// Playing again once a match is over.
import calls
import server/backend { Tx, User }
import ./access
import ./game { Match }
import ./lobby
import ./matches
import ./state { State }

// The first to ask hosts the rematch, and the rest join it. Returns its code.
export mutation play_again(user: User, edit db: State, edit tx: Tx, code: Text) -> Text {
  var game = access.own_match(db, user, code)
  if game.stage is not :finished { fail calls.invalid("Finish this match first.") }

  if access.open_rematch(db, game) is some((next_code, next)) {
    lobby.enter(edit db, user, next_code, next)
    return next_code
  }

  new_code = matches.unused_code(db)
  lobby.enter(edit db, user, new_code, Match {
    title: game.title,
    host_id: user.id,
    fence_count: game.fence_count,
    created: tx.now,
    flock: game.flock.filter(sheep => not sheep.is_person()),
  })

  game.rematch = new_code
  db.matches.put(code, game)
  new_code
}
