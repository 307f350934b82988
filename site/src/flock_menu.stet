// Leaving a match, and sending a sheep home.
import icons { Icon }
import router
import widgets/dialog
import widgets/menus
import ../../share/limits { min_sheep }
import ../../share/sheep { Sheep }
import ../../src/board { Board }
import ../../src/leaving

pub view FlockMenu(game: Board) {
  <menus.Menu class="icon" aria-label="Match options">
    view label() { <Icon name={icons.ellipsis}/> }
    for sheep in game.flock if game.is_host and sheep.id != game.my_id {
      <menus.MenuItem
        on.click={send_home(game.code, game.turn, sheep, consequence(game, sheep.id))}
      >
        "Send {sheep.name} home"
      </menus.MenuItem>
    }
    <menus.MenuItem on.click={leave(game.code, game.turn, consequence(game, game.my_id))}>
      "Leave this match"
    </menus.MenuItem>
  </menus.Menu>
}

// This is outside the view, which goes as soon as the person is no longer in the match.
action leave(code: Text, turn: Int, detail: Text) {
  skip if running

  if await dialog.confirm("Leave this match?", detail, accept: "Leave", is_destructive: true) {
    await Server.leaving.leave(code, turn)
    router.replace("/")
  }
}

action send_home(code: Text, turn: Int, sheep: Sheep, detail: Text) {
  skip if running

  if await dialog.confirm(
    "Send {sheep.name} home?",
    detail,
    accept: "Send home",
    is_destructive: true,
  ) {
    await Server.leaving.send_home(code, turn, sheep.id)
  }
}

fn consequence(game: Board, leaver_id: Str) -> Text {
  if game.stage is :gathering { return "" }
  if not game.flock.any(sheep => sheep.is_person() and sheep.id != leaver_id) {
    return "No other person is in it, so the match and its scores will be deleted."
  }

  if game.flock.size <= min_sheep { return "That ends the match." }
  "There's no coming back, and the rest will choose again at this fence."
}
