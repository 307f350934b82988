// A match, from its lobby to its results.
import ../../src/board
import ./byline { Byline }
import ./countdown { ClockBar, countdown_to }
import ./flock_menu { FlockMenu }
import ./layout { Shell }
import ./lobby_view { Lobby }
import ./play_view { Play }
import ./timekeeping

view MatchScreen(code: Text) at "/matches/{code}" in Shell {
  live game = await Server.board.of_match(code)
  live clock =
    timekeeping.server_clock(if @game.deadline is some(deadline) { [deadline] } else { [] })
  live countdown = countdown_to(@game.deadline, @clock)
  live is_fence_open = @game.stage is :choosing(_)

  <title>{@game.title}</title>
  <header>
    <hgroup>
      <h1 class.short-title={@is_fence_open} class.one-line={@game.leaver is not none}>
        {@game.title}
      </h1>
      <Byline
        host_name={@game.host_name}
        sheep_count={@game.sheep_count}
        fence_count={@game.fence_count}
        clock={@game.clock}
        cuts_name_short={@is_fence_open}
      />
    </hgroup>
    if @game.stage is not :finished { <FlockMenu game={@game}/> }
  </header>
  if @game.clock is not none and @is_fence_open {
    <ClockBar game={@game} countdown={@countdown}/>
  }
  if @game.stage is :gathering {
    <Lobby game={@game}/>
  } else {
    <Play game={@game} is_urgent={@countdown.is_urgent}/>
  }
}
