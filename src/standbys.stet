// Changing a standby. A person picks their first as they enter a match, in lobby.stet.
import calls
import server/backend { Now, User }
import server/private_rows { Private }
import ../share/standby { Standby }
import ./access
import ./match_rules { is_due }
import ./state { State }

export mutation change(user: User, now: Now, edit db: State, code: Text, standby: Standby) {
  claim succeeds
    == ((old db).matches.row(code) is some(was)
      and was.has_sheep(user.id)
      and was.clock is not none
      and was.stage is not :finished
      and not is_due(code, was, (old db).choices, now))

  // It leaves no trace but the caller's own sealed row.
  claim if succeeds {
    access.sealed_standby(db, code, user.id) == standby
      and db.standbys.differs_only_at((old db).standbys, (code, user.id))
      and identical(db, State { ..old db, standbys: db.standbys })
  }

  game = access.playing_match(db, user, code)
  if game.clock is none {
    fail calls.invalid("This match has no clock, so it needs no standby.")
  }

  if game.stage is :finished { fail calls.invalid("Too late. This match is over.") }
  if access.is_due(db, code, game, now) {
    fail calls.invalid(
      "Too late for this fence, since its time has run out. Try again for the next."
    )
  }

  db.standbys.put((code, user.id), Private(user.id, standby))
}
