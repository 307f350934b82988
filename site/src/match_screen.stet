// A match, from its lobby to its results.
import ../../src/board
import ./byline { Byline }
import ./countdown { ClockBar, countdown_to }
import ./flock_menu { FlockMenu }
import ./layout { Shell }
import ./lobby_view { Lobby }
import ./play_view { Play }
import ./timekeeping

view MatchScreen(code: Text) at "/matches/{code}" in Shell {
  live game = await Server.board.of_match(code)
  live clock =
    timekeeping.server_clock(if @game.deadline is some(deadline) { [deadline] } else { [] })
  live countdown = countdown_to(@game.deadline, @clock)

  <title>{@game.title}</title>
  <header>
    <hgroup class.fence-open={@game.stage is :choosing(_)} class.crowded={@game.leaver is not none}>
      <h1>{@game.title}</h1>
      <Byline
        host_name={@game.host_name}
        sheep_count={@game.sheep_count}
        fence_count={@game.fence_count}
        clock={@game.clock}
      />
    </hgroup>
    if @game.stage is not :finished { <FlockMenu game={@game}/> }
  </header>
  if @game.clock is not none and @game.stage is :choosing(_) {
    <ClockBar game={@game} countdown={@countdown}/>
  }
  if @game.stage is :gathering {
    <Lobby game={@game}/>
  } else {
    <Play game={@game} is_urgent={@countdown.is_urgent}/>
  }
}
