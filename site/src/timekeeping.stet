// Keeps the server's time on the page, since a device's own clock may be wrong.
import tab
import ../../share/server_time { ServerTime }

const time_between_readings = 30s
const time_between_tries = 1s
const tick = 200ms

// A reading that takes longer than this may show over a second too little, so another follows it.
const quick_reply = 500ms

// How long a reading vouches for a deadline that isn't firm.
const time_trusted = 2s

pub port ServerClock at "/" {
  // A request that's stuck is given up, so that the next can find out if the connection is back.
  read() within 3s -> ServerTime at "GET /server_time"
}

// The server read its clock at some time after it was `asked`. Counting from then can only give too
// little time, however slow the request or the reply was.
data Reading { reply: ServerTime, asked: MonotonicTime }

// `deadlines` are the ones on the screen.
pub helper server_clock(deadlines: List<Moment>) {
  var reading: Reading? = none
  var ticked = Clock.monotonic()
  live is_needed = not deadlines.is_empty() and tab.visible

  // Gives none if the page can't be sure that there's that long, as when the screen is behind.
  pub fn time_left(deadline: Moment) -> Duration? {
    Reading { reply, asked } = try @reading
    age = @ticked - asked
    if not (try reply.find(deadline)).is_firm and age > time_trusted { return none }
    deadline - reply.now - age
  }

  task ask_the_server {
    run while @is_needed
    restart on deadlines

    loop {
      asked = Clock.monotonic()
      reply = await ServerClock.read() catch _ {
        await sleep(time_between_tries)
        continue
      }

      @reading = Reading { reply, asked }

      // If the screen has a deadline that the server doesn't, it has missed a change. Following
      // changes can be slow to pick up again after an outage, so this fetches its data at once.
      is_screen_behind = deadlines.any(it => reply.find(it) is none)
      if is_screen_behind { Server.refresh() }

      took = Clock.monotonic() - asked
      is_settled = took <= quick_reply and deadlines.all(it => reply.find(it)?.is_firm == true)
      await sleep(
        if is_settled { time_between_readings } else { max(0s, time_between_tries - took) }
      )
    }
  }

  // This runs whenever the time is needed again, as when the tab is shown. The device may have
  // slept meanwhile with its steady clock stopped, so an earlier reading won't do.
  task forget_old_reading {
    run while @is_needed

    @reading = none
  }

  task keep_ticking {
    run while @is_needed

    loop {
      @ticked = Clock.monotonic()
      await sleep(tick)
    }
  }
}
