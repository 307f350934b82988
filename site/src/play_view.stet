// A match that has started. The server opens the next fence as soon as one is played, but each
// person watches it play out, and moves on when they're ready.
import icons { Icon }
import widgets/tabs
import ../../share/standings
import ../../src/board { Board }
import ./choosing_view { Choosing }
import ./payoffs_view { Payoffs }
import ./replay_view { Replay }
import ./results_view { Results }
import ./score_tables { Picks, Standings }
import ./standby_view { StandbyCard }

pub view Play(game: Board, is_urgent: Bool) {
  // The number of the fence that's on the screen. The results come after the last one.
  var shown = first_to_show(game)

  // How many fences the standings count, so that they don't spoil one that's still playing out.
  var watched = first_to_show(game) - 1

  fn show(number: Int) {
    @shown = number
    @watched = max(@watched, number - 1)
  }

  // The button that was just pressed may be a long way below what happens next. An open fence is
  // laid out to be seen from the top of the page, also when a sheep's going opens it afresh.
  live played_count = game.played.size
  live open_turn = if @shown > @played_count { some(game.turn) } else { none }
  task keep_scene_in_view {
    restart on @shown, @played_count, @open_turn

    Window.scroll("html", 0, 0)
    if @shown <= @played_count { Window.scroll_into_view("scene") }
  }

  <FenceTabs game={game} shown={@shown} on.select={show(value)}/>
  <tabs.Panel id="fences" class="stack">
    if is_results(game, @shown) {
      <Results game={game}/>
    } else {
      <div class="with-sidebar" class.timed={game.clock is not none}>
        <div class="stack">
          if game.played.get(@shown - 1) is some(played) {
            <Replay
              played={played}
              my_id={game.my_id}
              key={@shown}
              on.end={@watched = max(@watched, @shown)}
            >
              <button class="primary end" on.click={show(@shown + 1)}>
                if is_results(game, @shown + 1) {
                  "See who won"
                } else {
                  "On to fence {@shown + 1}"
                }
                <Icon name={icons.arrow_right}/>
              </button>
            </Replay>
          } else if game.stage is :choosing(pasture) {
            <Choosing game={game} pasture={pasture} is_urgent={is_urgent}/>
          }
        </div>
        <Sidebar game={game} shown={@shown} watched={@watched}/>
      </div>
    }
  </tabs.Panel>
}

fn is_results(game: Board, number: Int) -> Bool {
  game.stage is :finished and number > game.played.size
}

// Someone who hasn't chosen at the open fence may have missed the last one, so they start there.
fn first_to_show(game: Board) -> Int {
  is_behind = game.stage is :choosing(_) and game.my_choice is none
  if is_behind { max(1, game.played.size) } else { game.played.size + 1 }
}

view FenceTabs(game: Board, shown: Int, on.select: Int) {
  live count: Int = if game.stage is :finished { game.played.size + 1 } else { game.fence_count }
  live numbers = List.filled_by(@count, i => i + 1)
  live positions_ahead = @numbers.map(number => number - 1).filter(i => i > game.played.size)

  <tabs.Tabs
    id="fences"
    aria-label="Fences"
    items={@numbers}
    selected={shown}
    disabled={@positions_ahead}
    on.select={on.select(value)}
  >
    view label(number) {
      if is_results(game, number) {
        "Results"
      } else {
        <span><span class.wide-only={number != shown}>"Fence "</span>"{number}"</span>
      }
    }
  </tabs.Tabs>
}

view Sidebar(game: Board, shown: Int, watched: Int) {
  live counted = min(watched, game.played.size)
  live contenders = standings.contenders(game.flock, game.sent_home)

  <aside class="stack">
    <StandbyCard game={game}/>
    if game.played.get(shown - 1) is some(played) {
      if shown <= watched { <Picks played={played}/> }
    } else if game.stage is :choosing(pasture) {
      <Payoffs pasture={pasture} flock_size={game.flock.size}/>
    }
    if @counted > 0 {
      <Standings
        title="After fence {@counted}"
        standings={standings.after(@contenders, game.played[..@counted])}
        sent_home={game.sent_home}
      />
    }
  </aside>
}
