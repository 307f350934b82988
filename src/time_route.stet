// Tells the page the time, since a device's own clock may be wrong.
//
// This is a plain route. It mustn't be a query, and no query's result may depend on the time.
// Anyone could follow one that did, and would get an early reply whenever a standby was changed.
import server/backend { Now, Request, User }
import ../share/server_time { Deadline, ServerTime }
import ./access
import ./state { State, database }

pub fn serve(user: User, now: Now, request: Request) -> ServerTime {
  database.read(request, db => reply_for(user, now, db))
}

// This is apart from the route so that secrecy.stet can prove that it gives nothing away.
pub fn reply_for(user: User, now: Moment, db: State) -> ServerTime {
  deadlines = access.current_matches(db, user).filter_map(((_, game)) => {
    time = try game.deadline
    Deadline { time, is_firm: time <= now + (try game.clock).time }
  })

  ServerTime { now, deadlines }
}
