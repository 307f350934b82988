// A match as one of its sheep sees it.
import server/backend { User }
import ../share/fence { Fence }
import ../share/fence_clock { FenceClock }
import ../share/sheep { Sheep }
import ../share/standby { Standby }
import ../share/standings { SentHome }
import ./access
import ./game { Stage }
import ./state { State }

pub data Board {
  code: Text,
  title: Text,
  fence_count: Int,
  clock: FenceClock?,
  flock: List<Sheep>,
  sent_home: List<SentHome>,
  sheep_count: Int,
  my_id: Text,
  host_id: Text,
  host_name: Text,
  is_host: Bool,
  stage: Stage,
  turn: Int,
  asked: Moment,      // when the turn began, by the server's clock
  deadline: Moment?,  // by the same clock
  is_napping: Bool,
  played: List<Fence>,
  undecided: List<Sheep>,
  my_choice: Int?,
  my_standby: Standby?,
  leaver: Text?,
  rematch_host: Text?,
}

export query of_match(user: User, db: State, code: Text) -> Board {
  // Only the sheep in its standings see a match, whatever anyone's role is.
  claim succeeds == (db.matches.row(code) is some(saved) and saved.has_contender(user.id))

  // The page works out every score from these, so they have to be just what's saved.
  claim if succeeds and db.matches.row(code) is some(saved) {
    result.flock == saved.flock
      and result.sent_home == saved.sent_home
      and result.played == saved.played
      and result.stage == saved.stage
      and result.turn == saved.turn
      and result.fence_count == saved.fence_count
      and result.clock == saved.clock
      and result.deadline == saved.deadline
  }

  claim if succeeds and result.my_choice is not none {
    result.my_choice == access.sealed_choice(db, code, result.turn, user.id)
  }

  claim if succeeds and result.my_standby is not none {
    result.my_standby == access.sealed_standby(db, code, user.id)
  }

  game = access.own_match(db, user, code)
  Board {
    code,
    title: game.title,
    fence_count: game.fence_count,
    clock: game.clock,
    flock: game.flock,
    sent_home: game.sent_home,
    sheep_count: game.sheep_count(),
    my_id: user.id,
    host_id: game.host_id,
    host_name: game.host_name(),
    is_host: access.is_host(user, game),
    stage: game.stage,
    turn: game.turn,
    asked: game.asked_at(),
    deadline: game.deadline,
    is_napping: game.is_napping(),
    played: game.played,
    undecided: access.undecided(db, code, game),
    my_choice: access.own_choice(db, user, code, game),
    my_standby: access.own_standby(db, user, code),
    leaver: game.leaver,
    rematch_host: access.open_rematch(db, game).map(((_, next)) => next.host_name()),
  }
}
