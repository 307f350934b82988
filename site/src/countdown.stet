// The time left at a fence. It goes by the server's clock, since a device's own may be wrong.
import icons { Icon }
import tab
import ../../src/board { Board }
import ./words

const time_between_readings = 30s
const time_between_tries = 2s
const tick = 200ms

// The time left is shown to the nearest second, so this is when it comes to read 0:10.
const last_seconds = 10.5s

pub port ServerClock at "/" {
  now() -> Moment at "GET /server_time"
}

data Reading { server_time: Moment, taken: MonotonicTime }

pub helper server_clock(is_needed: Bool) {
  var reading: Reading? = none
  var ticked = Clock.monotonic()
  pub live now: Moment? = @reading.map(it => it.server_time + max(0s, @ticked - it.taken))

  // A device's steady clock may stop while it sleeps, so one reading won't do.
  task ask_the_server {
    run while is_needed and tab.visible

    loop {
      server_time = await ServerClock.now() catch _ {
        await sleep(time_between_tries)
        continue
      }

      @reading = Reading { server_time, taken: Clock.monotonic() }
      await sleep(time_between_readings)
    }
  }

  task count {
    run while is_needed and tab.visible

    loop {
      @ticked = Clock.monotonic()
      await sleep(tick)
    }
  }
}

pub fn is_running_out(deadline: Moment?, now: Moment?) -> Bool {
  deadline is some(end) and now is some(time) and end - time < last_seconds
}

pub view TimeLeft(deadline: Moment, clock: server_clock) {
  live is_urgent = is_running_out(deadline, clock.now)

  <span class="time-left" class.urgent={@is_urgent} role="timer">
    if @is_urgent { "Hurry! " }
    if clock.now is some(now) { "{words.countdown(deadline - now)} left" } else { "…" }
  </span>
}

// This is about the open fence, whichever one is being watched.
pub view ClockBar(game: Board, clock: server_clock) {
  <p class="clock-bar">
    if game.deadline is some(deadline) {
      <Icon name={icons.timer}/>
      <span>
        <strong><TimeLeft deadline={deadline} clock={clock}/></strong>
        " at fence {game.played.size + 1}"
      </span>
    } else if game.is_napping {
      <Icon name={icons.moon}/>
      <span role="status">"The flock is napping until someone chooses."</span>
    }
  </p>
}
