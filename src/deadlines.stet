// What happens when a fence's time runs out.
import server/backend
import server/jobs
import server/saved_state { Tx }
import ./access
import ./game { Match }
import ./match_rules
import ./state { State, database }

// The deadlines are saved with their matches, so any that passed while the server was down are
// dealt with as it starts.
pub fn keep(edit router: backend.Router) {
  router.background(
    () => jobs.when_due(database, db => db.matches.times(it => it.deadline), run_out)
  )
}

pub fn run_out(edit db: State, edit tx: Tx, code: Str) {
  // The fence is played if it's due. If nobody has chosen, all that happens is that the flock naps.
  claim if succeeds and (old db).matches.row(code) is some(was) {
    if match_rules.is_due(code, was, (old db).choices, tx.now) {
      db.matches.row(code)?.played.size == was.played.size + 1
    } else if match_rules.is_time_up(was, tx.now) {
      db.matches.row(code) == Match { ..was, deadline: none }
    } else {
      identical(db, old db)
    }
  }

  // It can't go on to the next fence, or touch another match, a choice or a standby.
  claim if succeeds and db.matches.row(code) is some(saved) {
    not match_rules.is_time_up(saved, tx.now)
  }

  claim db.matches.differs_only_at((old db).matches, code)
    and identical(db, State { ..old db, matches: db.matches })

  var game = db.matches.get(code) else return
  if not game.is_time_up(tx.now) { return }
  if access.is_due(db, code, game, tx.now) {
    picks = access.reveal_choices(db, code, tx.now) else panic("every person has a standby")
    game.play_fence(picks, tx.now)
  } else {
    game.deadline = none
  }

  db.matches.put(code, game)
}
