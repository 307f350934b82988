// The open fence, where a sheep makes its choice and waits for the others.
import icons { Icon }
import ../../share/fence { Pasture }
import ../../src/board { Board }
import ../../src/choices
import ./meadow { Figure, Meadow }
import ./words

const time_for_a_second_tap = 2s

// It `is_urgent` in the fence's last ten seconds.
pub view Choosing(game: Board, pasture: Pasture, is_urgent: Bool) {
  live figures = game.flock.map(sheep => {
    if game.undecided.has(sheep) {
      Figure { sheep, says: "Hmm…", tone: :quiet }
    } else {
      Figure { sheep, says: "Ready", tone: :good }
    }
  })

  if game.leaver is some(name) {
    <p class="alert warning" role="status">
      <span>
        <bdi class="short-name">{name}</bdi>
        " has gone home, so everyone chooses afresh at this fence."
      </span>
    </p>
  }
  <Meadow figures={@figures} pasture={pasture} my_id={game.my_id}/>
  if game.sent_home.first_where(it => it.sheep.id == game.my_id) is some(gone) {
    <Watching game={game} fence_number={gone.fence_number}/>
  } else {
    <OwnChoice game={game} is_urgent={is_urgent}/>
  }
}

view Watching(game: Board, fence_number: Int) {
  <div class="card stack">
    <h2 role="status">"Waiting for {words.names(game.undecided)}"</h2>
    <p class="promise">
      "You were sent home at fence {fence_number}. You keep your points, and can watch the rest."
    </p>
  </div>
}

// "Change my mind" may appear under the finger that has just tapped "Lock it in", so it sits out a
// second tap. The button and its wait are here, since `Sealed` can't tell a choice that has just
// been locked in from one that was in when the page opened.
view OwnChoice(game: Board, is_urgent: Bool) {
  live has_chosen = game.my_choice is not none
  var may_take_back = game.my_choice is not none
  task sit_out_a_second_tap {
    restart on @has_chosen

    if @has_chosen { await sleep(time_for_a_second_tap) }
    @may_take_back = @has_chosen
  }

  if game.my_choice is some(choice) {
    <Sealed game={game} choice={choice}>
      <button
        disabled={not @may_take_back}
        on.click={await Server.choices.take_back(game.code, game.turn)}
      >
        "Change my mind"
      </button>
    </Sealed>
  } else {
    <Picker game={game} is_urgent={is_urgent} key={game.turn}/>
  }
}

// A pick is `on_its_way` from the press of "Lock it in" until that's answered. It's `resumed` if
// the picker has been drawn afresh meanwhile, after a look at another fence.
type Progress = tapped | on_its_way | resumed
data Pick { waits_for: Int, progress: Progress }

// One that has been sent is read from the call itself, which outlasts the picker.
fn pick_at(game: Board, last_tap: Int?) -> Pick? {
  call = Server.choices.choose.pending.last_where(
    it => it.args.code == game.code and it.args.turn == game.turn
  )
  waits_for = call?.args.waits_for else return Pick { waits_for: try last_tap, progress: :tapped }
  Pick { waits_for, progress: if last_tap is none { :resumed } else { :on_its_way } }
}

view Picker(game: Board, is_urgent: Bool) {
  var last_tap: Int? = none
  live pick = pick_at(game, @last_tap)

  <div class="card stack picker">
    <h2 aria-live="polite">
      if @pick is some(pick) and pick.progress is not :tapped {
        {words.locking_in(pick.waits_for, game.flock.size)}
      } else {
        "How many must jump before you do?"
      }
    </h2>
    <div class="options" role="group" aria-label="Your choice">
      for waits_for in 0..=game.flock.size {
        <button
          class="plain option"
          aria-label={words.choice(waits_for, game.flock.size)}
          aria-pressed={@pick?.waits_for == waits_for}
          disabled={@pick?.progress is some(:on_its_way | :resumed)}
          on.click={@last_tap = waits_for}
        >
          <OptionFace waits_for={waits_for} flock_size={game.flock.size}/>
        </button>
      }
    </div>
    <div class="row">
      <p class="promise" role="status">
        if is_urgent and @pick is some(pick) {
          <strong class="danger">{words.not_locked_in(pick.waits_for, game.flock.size)}</strong>
        } else if @pick is some(pick) {
          {words.promise(pick.waits_for, game.flock.size)}
        } else {
          "Nobody sees your choice until every sheep has made one."
        }
      </p>
      // The button that was pressed is busy, and drops presses by itself. A new one wouldn't.
      <button
        class="primary end"
        disabled={@pick?.progress is none | some(:resumed)}
        on.click={
          if @pick is some(pick) {
            await Server.choices.choose(game.code, game.turn, pick.waits_for)
          }
        }
      >
        <Icon name={icons.lock}/>"Lock it in"
      </button>
    </div>
  </div>
}

view OptionFace(waits_for: Int, flock_size: Int) {
  if waits_for == flock_size {
    <strong>"Never"</strong><small>"stay put"</small>
  } else {
    <strong>"{waits_for}"</strong>
    <small>
      match waits_for {
        0 => "lead, pay 1"
        1 => "other"
        else => "others"
      }
    </small>
  }
}

// Friends often play side by side, so the choice stays covered unless its owner peeks. The children
// go beside "Peek".
view Sealed(game: Board, choice: Int, children: view()) {
  var is_peeking = false

  <div class="card stack">
    <h2 role="status">"Waiting for {words.names(game.undecided)}"</h2>
    <div class="row">
      <p class="promise">
        if @is_peeking {
          {words.promise(choice, game.flock.size)}
        } else {
          "Your choice is locked in."
        }
      </p>
      <div class="row end">
        <button aria-pressed={@is_peeking} on.click={@is_peeking = not @is_peeking}>
          <Icon name={icons.eye}/>"Peek"
        </button>
        children()
      </div>
    </div>
    if game.is_host and game.clock is none {
      <small class="muted">
        "If someone hasn't chosen after two minutes, you can send them home from the ⋯ menu."
      </small>
    }
  </div>
}
