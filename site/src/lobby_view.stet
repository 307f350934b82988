// A match that's still gathering its flock.
import browser
import icons { Icon }
import widgets/toasts
import ../../share/codes
import ../../share/limits { FenceCount, max_fences, max_sheep, min_sheep }
import ../../share/sheep { FarmSheep }
import ../../src/board { Board }
import ../../src/lobby
import ./meadow { Figure, Meadow }
import ./sheep_art { SheepLabel }
import ./standby_view { StandbyCard }

pub view Lobby(game: Board) {
  <div class="with-sidebar">
    <div class="stack">
      <Invite code={game.code}/>
      <Meadow figures={game.flock.map(sheep => Figure { sheep })} my_id={game.my_id}/>
      if game.is_host { <Barn game={game}/> }
    </div>
    <aside class="stack">
      if game.is_host {
        <SetUp game={game}/>
      } else {
        <p class="card" role="status">"Waiting for {game.host_name} to start the match."</p>
      }
      <StandbyCard game={game}/>
      <Flock game={game}/>
    </aside>
  </div>
}

view Invite(code: Text) {
  action copy_link() {
    skip if running

    if await Clipboard.write("{window.origin}/join/{code}") {
      toasts.show("Link copied. Send it to your friends.", kind: :success)
    } else {
      toasts.show("This browser wouldn't copy it. Tell them the code instead.", kind: :error)
    }
  }

  <div class="card row">
    <div>
      <small class="muted">"Friends join with this code"</small>
      <p class="code">{codes.spaced(code)}</p>
    </div>
    <button class="end" on.click={copy_link()}><Icon name={icons.link}/>"Copy invite link"</button>
  </div>
}

view SetUp(game: Board) {
  live fence_count: Int =
    Server.lobby.set_fence_count.pending_for(game.code)?.fence_count else game.fence_count

  <div class="card stack">
    <label>
      "Fences"
      <select
        value={@fence_count}
        on.change={
          if FenceCount.of(value) is some(count) { Server.lobby.set_fence_count(game.code, count) }
        }
      >
        for count in 1..=max_fences { <option value="{count}">"{count}"</option> }
      </select>
    </label>
    <button
      class="primary"
      disabled={game.flock.size < min_sheep}
      on.click={await Server.lobby.start(game.code)}
    >
      "Start the match"
    </button>
    if game.flock.size < min_sheep {
      <small class="muted">"It takes two sheep to make a flock."</small>
    }
  </div>
}

view Flock(game: Board) {
  <div class="card stack">
    <h2>"The flock " <small class="muted">"{game.flock.size} of {max_sheep}"</small></h2>
    <ul class="list flock">
      for sheep in game.flock {
        <li>
          <SheepLabel name={sheep.name} color={sheep.color}/>
          if sheep.id == game.host_id { <span class="badge end">"Host"</span> }
          if not sheep.is_person() { <span class="badge end">"Farm sheep"</span> }
        </li>
      }
    </ul>
  </div>
}

// The farm sheep that the host can add.
view Barn(game: Board) {
  <div class="card stack">
    <h2>"Short of friends? Add a farm sheep"</h2>
    <div class="barn">
      for sheep in FarmSheep.all {
        <button
          class="plain stall"
          aria-label="Add {sheep.title}"
          disabled={game.flock.size >= max_sheep or game.flock.any(it => it.farm == sheep)}
          on.click={await Server.lobby.add_farm_sheep(game.code, sheep)}
        >
          <strong>"+ {sheep.title}"</strong>
          <small class="muted">{sheep.temperament}</small>
        </button>
      }
    </div>
  </div>
}
