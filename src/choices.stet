// Choosing at a fence. Each call names the `turn` that its page was showing, so a late one can't
// count at the next fence.
import calls
import server/backend { Now, User }
import server/private_rows { Private }
import ./access
import ./game { Match }
import ./match_rules { is_asked, is_due, is_napping_or_about_to, time_allowed }
import ./state { Choice, State }

// The last sheep's choice also plays the fence, in the same transaction.
export mutation choose(
  user: User,
  now: Now,
  edit db: State,
  code: Text,
  turn: Int,
  waits_for: Int,
) {
  spec was = (old db).matches.row(code)

  // A choice is accepted exactly when it's in range and in time, and its sheep is being asked for
  // one.
  claim succeeds
    == (was is some(open)
      and is_asked(open, turn, user.id)
      and not is_due(code, open, (old db).choices, now)
      and 0 <= waits_for <= open.flock.size)

  // What's sealed is what they sent, and no other choice is touched.
  claim if succeeds {
    access.sealed_choice(db, code, turn, user.id) == waits_for
      and db.choices.differs_only_at((old db).choices, (code, turn, user.id))
  }

  // The last choice plays the fence. Any other leaves no trace but its own sealed row, and a
  // fresh clock if the flock was napping.
  claim if succeeds and was is some(open) {
    if is_last_to_choose(old db, code, open, user.id) {
      db.matches.row(code)?.played.size == open.played.size + 1
    } else if is_napping_or_about_to(code, open, (old db).choices, now)
        and open.clock is some(clock) {
      db.matches.row(code) == Match { ..open, deadline: now + time_allowed(clock) }
        and db.matches.differs_only_at((old db).matches, code)
        and identical(db, State { ..old db, matches: db.matches, choices: db.choices })
    } else {
      identical(db, State { ..old db, choices: db.choices })
    }
  }

  var game = match_at_turn(db, user, now, code, turn)
  if not (0 <= waits_for <= game.flock.size) {
    fail calls.invalid("Choose from 0 to {game.flock.size - 1} others, or never.")
  }

  // The fence isn't due, so if its time is up, nobody has chosen and the nap is about to be saved.
  if game.is_napping() or game.is_time_up(now) {
    game.start_clock(now)
    db.matches.put(code, game)
  }

  db.choices.put((code, turn, user.id), Private(user.id, Choice { waits_for }))
  if access.reveal_choices(db, code, now) is some(picks) {
    game.play_fence(picks, now)
    db.matches.put(code, game)
  }
}

// The fence then waits while they think again.
export mutation take_back(user: User, now: Now, edit db: State, code: Text, turn: Int) {
  claim succeeds
    == ((old db).matches.row(code) is some(open)
      and is_asked(open, turn, user.id)
      and not is_due(code, open, (old db).choices, now))
  claim if succeeds { db.choices.row((code, turn, user.id)) is none }

  _ = match_at_turn(db, user, now, code, turn)
  db.choices.remove((code, turn, user.id))
}

fn match_at_turn(db: State, user: User, now: Moment, code: Str, turn: Int) -> Match {
  game = access.playing_match(db, user, code)
  if game.timed_out_turn() == turn or (turn == game.turn and access.is_due(db, code, game, now)) {
    fail calls.invalid("Too late. Time ran out at that fence.")
  }

  match game.stage {
    :gathering => fail calls.invalid("This match hasn't started yet.")
    :finished => fail calls.invalid("Too late. This match is over.")
    :choosing(_) if turn != game.turn => fail calls.invalid("Too late. The flock has moved on.")
    :choosing(_) => game
  }
}

// Whether every other person in the flock has sealed a choice at this turn. It checks the code, so
// it doesn't call `access.undecided`.
spec fn is_last_to_choose(db: State, code: Str, game: Match, sheep_id: Str) -> Bool {
  every other in game.flock {
    other.id == sheep_id
      or other.farm is not none
      or db.choices.row((code, game.turn, other.id)) is not none
  }
}
