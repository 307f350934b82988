// Shows the time left at a fence.
import icons { Icon }
import ../../src/board { Board }
import ./timekeeping { server_clock }
import ./words

// The time left is shown to the nearest second, so this is when it comes to read 0:10.
const last_seconds = 10.5s

// All that shows the time left at one fence goes by one of these, and so turns urgent together.
pub helper countdown_to(deadline: Moment?, clock: server_clock) {
  pub live time_left = if deadline is some(time) { clock.time_left(time) } else { none }
  pub live is_urgent = @time_left is some(left) and left < last_seconds
}

pub view TimeLeft(countdown: countdown_to) {
  <span class="time-left" class.urgent={countdown.is_urgent} role="timer">
    if countdown.is_urgent { "Hurry! " }
    if countdown.time_left is some(left) { "{words.countdown(left)} left" } else { "…" }
  </span>
}

// This is about the open fence, whichever one is being watched.
pub view ClockBar(game: Board, countdown: countdown_to) {
  <p class="clock-bar">
    if game.deadline is not none {
      <Icon name={icons.timer}/>
      <span>
        <strong><TimeLeft countdown={countdown}/></strong>
        " at fence {game.played.size + 1}"
      </span>
    } else if game.is_napping {
      <Icon name={icons.moon}/>
      <span role="status">"The flock is napping until someone chooses."</span>
    }
  </p>
}
