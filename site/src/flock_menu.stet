// Leaving a match, and sending a sheep home.
import icons { Icon }
import router
import widgets/dialog
import widgets/menus
import ../../share/limits { min_sheep }
import ../../share/patience { Obstacle }
import ../../share/sheep { Sheep }
import ../../src/board { Board }
import ../../src/leaving

pub view FlockMenu(game: Board) {
  // The latest turn at which the flock's time to choose has run out.
  var overdue_turn: Int? = none

  live timed_turn = if game.is_host and game.stage is :choosing(_) { some(game.turn) } else { none }
  task time_the_flock {
    run while @timed_turn is not none
    restart on @timed_turn

    // If the server can't be reached, the whole two minutes is sure to be long enough.
    time_left = await Server.leaving.time_left(game.code) catch _ { patience.time_to_choose }
    await sleep(time_left)
    @overdue_turn = @timed_turn
  }

  <menus.Menu class="icon" aria-label="Match options">
    view label() { <Icon name={icons.ellipsis}/> }
    for sheep in game.flock if game.is_host and sheep.id != game.my_id {
      obstacle = obstacle_to_sending(game, sheep, is_time_up: @overdue_turn == game.turn)
      <menus.MenuItem
        disabled={obstacle is not none}
        on.click={send_home(game.code, game.turn, sheep, consequence(game, sheep.id))}
      >
        "Send {sheep.name} home"
        if obstacle is some(reason) { <small class="reason">" {reason.hint}"</small> }
      </menus.MenuItem>
    }
    <menus.MenuItem on.click={leave(game.code, game.turn, consequence(game, game.my_id))}>
      "Leave this match"
    </menus.MenuItem>
  </menus.Menu>
}

fn obstacle_to_sending(game: Board, sheep: Sheep, is_time_up: Bool) -> Obstacle? {
  if game.stage is :gathering { return none }
  patience.obstacle(sheep, game.host_id, has_chosen: not game.undecided.has(sheep), is_time_up)
}

// This is outside the view, which goes as soon as the person is no longer in the match.
action leave(code: Text, turn: Int, detail: Text) {
  skip if running

  if await dialog.confirm("Leave this match?", detail, accept: "Leave", is_destructive: true) {
    await Server.leaving.leave(code, turn)
    router.replace("/")
  }
}

action send_home(code: Text, turn: Int, sheep: Sheep, detail: Text) {
  skip if running

  if await dialog.confirm(
    "Send {sheep.name} home?",
    detail,
    accept: "Send home",
    is_destructive: true,
  ) {
    await Server.leaving.send_home(code, turn, sheep.id)
  }
}

fn consequence(game: Board, leaver_id: Str) -> Text {
  if game.stage is :gathering { return "" }
  if not game.flock.any(sheep => sheep.is_person() and sheep.id != leaver_id) {
    return "No other person is in it, so the match and its scores will be deleted."
  }

  if game.flock.size <= min_sheep { return "That ends the match." }
  "There's no coming back, and the rest will choose again at this fence."
}
