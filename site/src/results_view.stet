// The end of a match.
import icons { Icon }
import router
import ../../share/standings
import ../../src/board { Board }
import ../../src/rematch
import ./score_tables { Standings }
import ./sheep_art { SheepArt }
import ./words

pub view Results(game: Board) {
  live ranked = standings.after(standings.contenders(game.flock, game.sent_home), game.played)
  live winners = standings.winners(@ranked)
  live best = @ranked.first()?.total else 0

  <div class="card stack podium" id="scene">
    <div class="row winners">
      for sheep in @winners {
        <div class="winner">
          <Icon name={icons.crown} class="crown"/><SheepArt color={sheep.color}/>
        </div>
      }
    </div>
    <h2>
      {words.names(@winners)}
      if @winners.size == 1 { " wins!" } else { " share the win!" }
    </h2>
    <p>"{@best.with_noun("point", "points")} from {words.fences(game.played.size)}"</p>
    if game.played.size < game.fence_count {
      if game.sent_home.is_empty() {
        <p>"The match ended early, since everyone else went home."</p>
      } else {
        <p>"The match ended early, since too few were left to play on."</p>
      }
    }
    <div><RematchButton game={game}/></div>
  </div>
  <Standings title="Fence by fence" standings={@ranked} sent_home={game.sent_home} by_fence={true}/>
}

view RematchButton(game: Board) {
  <button
    class="primary"
    on.click={
      code = await Server.rematch.play_again(game.code)
      router.push("/matches/{code}")
    }
  >
    if game.rematch_host is some(name) { "Join {name}'s rematch" } else { "Play again" }
  </button>
}
