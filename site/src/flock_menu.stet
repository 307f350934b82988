// Leaving a match, and sending a sheep home.
import calls
import icons { Icon }
import router
import widgets/dialog
import widgets/menus
import ../../share/limits { min_sheep }
import ../../share/patience { Obstacle }
import ../../share/sheep { Sheep }
import ../../share/standings
import ../../src/board { Board }
import ../../src/leaving
import ./timekeeping { ServerClock }

const drops_out = "You'll drop out of the standings, and won't see this match again."

pub view FlockMenu(game: Board) {
  // The latest turn at which the host has been patient for long enough.
  var out_of_patience_at: Int? = none
  live is_out_of_patience = @out_of_patience_at == game.turn

  live may_send_home = game.is_host and game.clock is none and game.stage is :choosing(_)
  live patient_turn = if @may_send_home { some(game.turn) } else { none }
  task be_patient {
    run while @patient_turn is not none
    restart on @patient_turn

    // If the server can't be reached, the whole two minutes is sure to be long enough.
    now = (await calls.with_retries(() => await ServerClock.read())).now catch _ { game.asked }
    await sleep(max(0s, patience.length_of_patience - (now - game.asked)))
    @out_of_patience_at = @patient_turn
  }

  <menus.Menu class="icon" aria-label="Match options">
    view label() { <Icon name={icons.ellipsis}/> }
    for sheep in game.flock if game.is_host and sheep.id != game.my_id {
      obstacle = obstacle_to_sending(game, sheep, @is_out_of_patience)
      <menus.MenuItem
        disabled={obstacle is not none}
        on.click={send_home(game.code, game.turn, sheep, sending_warning(game, sheep))}
      >
        <span class="errand">"Send {sheep.name} home"</span>
        if obstacle is some(reason) { <small class="reason">" {reason.hint}"</small> }
      </menus.MenuItem>
    }
    <menus.MenuItem
      on.click={leave(game.code, game.turn, keeps_place(game), leaving_warning(game))}
    >
      "Leave this match"
    </menus.MenuItem>
  </menus.Menu>
}

fn obstacle_to_sending(game: Board, sheep: Sheep, is_out_of_patience: Bool) -> Obstacle? {
  if game.stage is :gathering { return none }
  patience.obstacle(
    sheep,
    game.host_id,
    is_timed: game.clock is not none,
    has_chosen: not game.undecided.has(sheep),
    is_out_of_patience,
  )
}

// This is outside the view, which goes as soon as the person is no longer in the match.
action leave(code: Text, turn: Int, to_keep_place: Bool, detail: Text) {
  skip if running

  if await dialog.confirm("Leave this match?", detail, accept: "Leave", is_destructive: true) {
    await Server.leaving.leave(code, turn, to_keep_place)
    router.replace("/")
  }
}

action send_home(code: Text, turn: Int, sheep: Sheep, detail: Text) {
  skip if running

  if await dialog.confirm(
    "Send {sheep.name} home?",
    detail,
    accept: "Send home",
    is_destructive: true,
  ) {
    await Server.leaving.send_home(code, turn, sheep.id)
  }
}

fn keeps_place(game: Board) -> Bool {
  standings.keeps_place(game.my_id, game.flock, game.sent_home)
}

fn leaving_warning(game: Board) -> Text {
  if game.stage is :gathering { return "" }
  if game.sent_home.any(gone => gone.sheep.id == game.my_id) {
    return "The rest will play on. {drops_out}"
  }

  if keeps_place(game) {
    return "That ends the match. You'll keep your points and your place."
  }

  if not game.flock.any(sheep => sheep.is_person() and sheep.id != game.my_id) {
    return "No other person is in it, so the match and its scores will be deleted."
  }

  "{effect_on_the_rest(game)} {drops_out}"
}

fn sending_warning(game: Board, sheep: Sheep) -> Text {
  if game.stage is :gathering { return "" }
  fate = "{sheep.name} keeps their points, and can still see the match and win it."
  "{effect_on_the_rest(game)} {fate}"
}

fn effect_on_the_rest(game: Board) -> Str {
  if game.flock.size <= min_sheep { return "That ends the match." }
  "There's no coming back, and the rest will choose again at this fence."
}
