// Choosing at a fence. Each call names the `turn` that its page was showing, so a late one can't
// count at the next fence.
import calls
import server/backend { User }
import server/private_rows { Private }
import ./access
import ./game { Match }
import ./state { Choice, State }

// The last sheep's choice also plays the fence, in the same transaction.
export mutation choose(user: User, edit db: State, code: Text, turn: Int, waits_for: Int) {
  var game = match_at_turn(db, user, code, turn)
  if not (0 <= waits_for <= game.flock.size) {
    fail calls.invalid("Choose from 0 to {game.flock.size - 1} others, or never.")
  }

  db.choices.put((code, turn, user.id), Private(user.id, Choice { waits_for }))
  if access.reveal_choices(db, code) is some(picks) {
    game.play_fence(picks)
    db.matches.put(code, game)
  }
}

// The fence then waits while they think again.
export mutation take_back(user: User, edit db: State, code: Text, turn: Int) {
  _ = match_at_turn(db, user, code, turn)
  db.choices.remove((code, turn, user.id))
}

fn match_at_turn(db: State, user: User, code: Str, turn: Int) -> Match {
  game = access.own_match(db, user, code)
  match game.stage {
    :gathering => fail calls.invalid("This match hasn't started yet.")
    :finished => fail calls.invalid("Too late. This match is over.")
    :choosing(_) if turn != game.turn => fail calls.invalid("Too late. The flock has moved on.")
    :choosing(_) => game
  }
}
