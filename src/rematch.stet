// Playing again once a match is over.
import calls
import server/backend { Tx, User }
import ./access
import ./game { Match }
import ./lobby
import ./matches
import ./state { State }
import ./valid_rows { has_no_sheep_twice }

// The first to ask hosts the rematch, and the rest join it. Returns its code.
export mutation play_again(user: User, edit db: State, edit tx: Tx, code: Text) -> Text {
  var game = access.own_match(db, user, code)
  if game.stage is not :finished { fail calls.invalid("Finish this match first.") }

  standby = access.own_standby(db, user, code)
  if access.open_rematch(db, game) is some((next_code, next)) {
    lobby.enter(edit db, user, tx.now, next_code, next, standby)
    return next_code
  }

  new_code = matches.unused_code(db)
  lobby.enter(edit db, user, tx.now, new_code, sequel(game, user.id, tx.now), standby)
  game.rematch = new_code
  db.matches.put(code, game)
  new_code
}

// A new match with the same name, clock, number of fences and farm sheep.
fn sequel(game: Match, host_id: Str, created: Moment) -> Match {
  claim result.stage is :gathering and result.flock == game.flock.filter(it => it.farm is not none)
  claim if has_no_sheep_twice(game) { has_no_sheep_twice(result) }

  Match {
    title: game.title,
    host_id,
    fence_count: game.fence_count,
    created,
    clock: game.clock,
    deadline: none,
    flock: game.flock.filter(sheep => not sheep.is_person()),
  }
}
