// A match, from its lobby to its results.
import ../../src/board
import ./flock_menu { FlockMenu }
import ./layout { Shell }
import ./lobby_view { Lobby }
import ./play_view { Play }
import ./words

view MatchScreen(code: Text) at "/matches/{code}" in Shell {
  live game = await Server.board.of_match(code)

  <title>{@game.title}</title>
  <header>
    <hgroup>
      <h1>{@game.title}</h1>
      <p>
        "Hosted by {@game.host_name} · {@game.flock.size} sheep · {words.fences(@game.fence_count)}"
      </p>
    </hgroup>
    if @game.stage is not :finished { <FlockMenu game={@game}/> }
  </header>
  if @game.stage is :gathering { <Lobby game={@game}/> } else { <Play game={@game}/> }
}
