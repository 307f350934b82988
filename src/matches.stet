// Hosting a new match, and listing a person's own.
import calls
import server/backend { Tx, User }
import ../share/codes
import ../share/fence_clock { FenceClock }
import ../share/limits { FenceCount, Title }
import ../share/sheep { Sheep }
import ../share/standby { Standby }
import ../share/standings
import ./access
import ./account
import ./game { Match, Stage }
import ./lobby
import ./state { State }

const max_past_listed = 50

pub type Status = gathering | your_move | waiting | napping | sent_home

pub data CurrentMatch {
  key code: Text,
  title: Text,
  flock: List<Sheep>,
  fence_number: Int,
  fence_count: Int,
  status: Status,
  deadline: Moment?,  // by the server's clock
}

// `place` and `points` are the user's own.
pub data PastMatch {
  code: Text,
  title: Text,
  created: Moment,
  sheep_count: Int,
  winners: List<Sheep>,
  place: Int,
  points: Int,
}

export query current(user: User, db: State) -> List<CurrentMatch> {
  access.current_matches(db, user).map(((code, game)) => CurrentMatch {
    code,
    title: game.title,
    flock: game.flock,
    fence_number: game.played.size + 1,
    fence_count: game.fence_count,
    status: status_of(
      game.stage,
      access.is_sent_home(user, game),
      game.is_napping(),
      access.has_chosen(db, code, game, user.id),
    ),
    deadline: game.deadline,
  })
}

table status_of(stage: Stage, is_sent_home: Bool, is_napping: Bool, has_chosen: Bool) -> Status {
  :gathering | _     | _     | _     => :gathering
  _          | true  | _     | _     => :sent_home
  _          | false | true  | _     => :napping
  _          | false | false | false => :your_move
  _          | false | false | true  => :waiting
}

export query past(user: User, db: State) -> List<PastMatch> {
  access.past_matches(db, user, max_past_listed).map(((code, game)) => {
    ranked = standings.after(game.contenders(), game.played)
    own = ranked.first_where(it => it.sheep.id == user.id) else panic("they're in the standings")
    PastMatch {
      code,
      title: game.title,
      created: game.created,
      sheep_count: game.sheep_count(),
      winners: standings.winners(ranked),
      place: own.place,
      points: own.total,
    }
  })
}

// Returns the new match's code.
export mutation host(
  user: User,
  edit db: State,
  edit tx: Tx,
  title: Title,
  fence_count: FenceCount,
  clock: FenceClock? = none,
  standby: Standby? = none,
) -> Text {
  code = unused_code(db)
  game = Match { title, host_id: user.id, fence_count, created: tx.now, clock }
  lobby.enter(edit db, user, tx.now, code, game, standby)
  code
}

pub fn unused_code(db: State) -> Text {
  loop {
    code = codes.random_code()
    if not db.matches.has(code) { return code }
  }
}
