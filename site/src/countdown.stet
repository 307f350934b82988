// The time left at a fence. It goes by the server's clock, since a device's own may be wrong.
import icons { Icon }
import tab
import ../../share/server_time { ServerTime }
import ../../src/board { Board }
import ./words

const time_between_readings = 30s
const time_between_tries = 1s
const tick = 200ms

// A reading that takes longer than this may show over a second too little, so another follows it.
const quick_reply = 500ms

// How long a reading vouches for a deadline that isn't firm.
const time_trusted = 2s

// The time left is shown to the nearest second, so this is when it comes to read 0:10.
const last_seconds = 10.5s

pub port ServerClock at "/" {
  // A request that's stuck is given up, so that the next can find out if the connection is back.
  read() within 3s -> ServerTime at "GET /server_time"
}

// The server read its clock at some time after it was `asked`. Counting from then can only give too
// little time, however slow the request or the reply was.
data Reading { reply: ServerTime, asked: MonotonicTime }

// `deadlines` are the ones on the screen.
pub helper server_clock(deadlines: List<Moment>) {
  var reading: Reading? = none
  var ticked = Clock.monotonic()
  live is_needed = not deadlines.is_empty() and tab.visible

  // Gives none if the page can't be sure that there's that long, as when the screen is behind.
  pub fn time_left(deadline: Moment) -> Duration? {
    Reading { reply, asked } = try @reading
    age = @ticked - asked
    if not (try reply.find(deadline)).is_firm and age > time_trusted { return none }
    deadline - reply.now - age
  }

  task ask_the_server {
    run while @is_needed
    restart on deadlines

    loop {
      asked = Clock.monotonic()
      reply = await ServerClock.read() catch _ {
        await sleep(time_between_tries)
        continue
      }

      @reading = Reading { reply, asked }
      if deadlines.any(it => reply.find(it) is none) { Server.refresh() }
      took = Clock.monotonic() - asked
      is_settled = took <= quick_reply and deadlines.all(it => reply.find(it)?.is_firm == true)
      await sleep(
        if is_settled { time_between_readings } else { max(0s, time_between_tries - took) }
      )
    }
  }

  task count {
    run while @is_needed

    // A device's steady clock may stop while it sleeps, so an earlier reading won't do.
    @reading = none
    loop {
      @ticked = Clock.monotonic()
      await sleep(tick)
    }
  }
}

pub fn is_running_out(time_left: Duration?) -> Bool {
  time_left is some(left) and left < last_seconds
}

pub view TimeLeft(deadline: Moment, clock: server_clock) {
  live time_left = clock.time_left(deadline)
  live is_urgent = is_running_out(@time_left)

  <span class="time-left" class.urgent={@is_urgent} role="timer">
    if @is_urgent { "Hurry! " }
    if @time_left is some(left) { "{words.countdown(left)} left" } else { "…" }
  </span>
}

// This is about the open fence, whichever one is being watched.
pub view ClockBar(game: Board, clock: server_clock) {
  <p class="clock-bar">
    if game.deadline is some(deadline) {
      <Icon name={icons.timer}/>
      <span>
        <strong><TimeLeft deadline={deadline} clock={clock}/></strong>
        " at fence {game.played.size + 1}"
      </span>
    } else if game.is_napping {
      <Icon name={icons.moon}/>
      <span role="status">"The flock is napping until someone chooses."</span>
    }
  </p>
}
