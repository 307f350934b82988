// Leaving a match, and being sent home from one. Each call names the `turn` that its page was
// showing, since what it costs to go depends on how far the match has come.
import calls
import server/backend { Now, User }
import ../share/patience
import ../share/standings { SentHome }
import ./access
import ./game { Match }
import ./match_rules { is_due }
import ./state { State }

const moved_on = "The match moved on while you were deciding, so nobody has gone."

// `to_keep_place` says that they were promised their place. That's no longer so, even at the same
// turn, if the sheep that were sent home have all left since.
export mutation leave(
  user: User,
  now: Now,
  edit db: State,
  code: Text,
  turn: Int,
  to_keep_place: Bool = false,
) {
  spec was = (old db).matches.row(code)
  claim succeeds
    == (was is some(open)
      and can_go(open, turn)
      and not is_due(code, open, (old db).choices, now)
      and open.has_contender(user.id)
      and (not to_keep_place or is_last_with_watchers(open, user.id)))

  // A sheep that was sent home leaves without disturbing the flock, or its choices.
  claim if succeeds and was is some(open) {
    if not open.has_sheep(user.id) {
      db.matches.row(code)
          == Match { ..open, sent_home: open.sent_home.filter(gone => gone.sheep.id != user.id) }
        and identical(db.choices, (old db).choices)
    } else if is_last_with_watchers(open, user.id) {
      db.matches.row(code) == Match { ..open, stage: :finished, ended: now, deadline: none }
    } else {
      has_gone(old db, db, code, user.id)
    }
  }

  var game = access.own_match(db, user, code)
  check_turn(game, turn)

  // Leaving would set aside the choices at a fence that's as good as played.
  if access.is_due(db, code, game, now) { fail calls.invalid(moved_on) }

  keeps_place =
    game.stage is :choosing(_) and standings.keeps_place(user.id, game.flock, game.sent_home)
  if to_keep_place and not keeps_place { fail calls.invalid(moved_on) }

  if access.is_sent_home(user, game) {
    game.sent_home.retain(gone => gone.sheep.id != user.id)
  } else if keeps_place {
    game.finish(now)
  } else {
    return see_off(edit db, now, code, game, user.id)
  }

  db.matches.put(code, game)
}

export mutation send_home(
  user: User,
  now: Now,
  edit db: State,
  code: Text,
  turn: Int,
  sheep_id: Text,
) {
  claim succeeds
    == ((old db).matches.row(code) is some(was)
      and was.host_id == user.id
      and was.has_contender(user.id)
      and can_go(was, turn)
      and was.has_sheep(sheep_id)
      and (was.stage is :gathering
        or (was.clock is none and keeps_flock_waiting(old db, code, was, sheep_id, now))))
  claim if succeeds { has_gone(old db, db, code, sheep_id) }

  var game = access.hosted_match(db, user, code)
  sheep = game.flock.first_where(it => it.id == sheep_id)
    else fail calls.invalid("That sheep has already gone.")
  check_turn(game, turn)
  if game.stage is :choosing(_) {
    is_timed = game.clock is not none
    has_chosen = access.has_chosen(db, code, game, sheep_id)
    is_out_of_patience = game.is_out_of_patience(now)
    obstacle = patience.obstacle(sheep, game.host_id, is_timed, has_chosen, is_out_of_patience)
    if obstacle is some(reason) { fail calls.invalid(reason.refusal) }

    game.sent_home.insert(0, SentHome { sheep, fence_number: game.played.size + 1 })
  }

  see_off(edit db, now, code, game, sheep_id)
}

fn check_turn(game: Match, turn: Int) {
  if game.stage is :finished {
    fail calls.invalid("This match is over, so its results stand.")
  }

  if turn != game.turn { fail calls.invalid(moved_on) }
}

fn see_off(edit db: State, now: Moment, code: Str, take game: Match, sheep_id: Str) {
  if sheep_id == game.host_id {
    heir = game.flock.first_where(sheep => sheep.is_person() and sheep.id != sheep_id)
      else return delete(edit db, code)
    game.host_id = heir.id
  }

  game.remove_sheep(sheep_id, now)
  db.matches.put(code, game)
  db.standbys.remove((code, sheep_id))
}

fn delete(edit db: State, code: Str) {
  db.matches.remove(code)
  _ = db.choices.remove_range(:under(code))
  _ = db.standbys.remove_range(:under(code))
}

// ## What the claims go by
// These check the code above, so they don't call share/patience.stet or `standings.keeps_place`.
// Merged with those, they'd share any slip in them.

spec fn can_go(game: Match, turn: Int) -> Bool { game.stage is not :finished and game.turn == turn }

// Whether it's the only person at an open fence, and a sheep that was sent home is in the
// standings.
spec fn is_last_with_watchers(game: Match, sheep_id: Str) -> Bool {
  game.stage is :choosing(_)
    and game.sent_home.size > 0
    and every sheep in game.flock { sheep.id == sheep_id or sheep.farm is not none }
}

// Whether it's a person other than the host, with no choice in two minutes after it was asked.
spec fn keeps_flock_waiting(db: State, code: Str, game: Match, sheep_id: Str, now: Moment) -> Bool {
  sheep_id != game.host_id
    and game.flock.first_where(sheep => sheep.id == sheep_id) is some(found)
    and found.farm is none
    and db.choices.row((code, game.turn, sheep_id)) is none
    and now - (game.asked else game.created) >= 120s
}

// If the match is still there, its flock has lost this sheep and no other.
spec fn has_gone(before: State, after: State, code: Str, sheep_id: Str) -> Bool {
  if before.matches.row(code) is some(was) and after.matches.row(code) is some(becomes) {
    becomes.flock == was.flock.filter(sheep => sheep.id != sheep_id)
  } else {
    true
  }
}
