// A match that has started.
import ../../src/board { Board }
import ./choosing_view { Choosing }
import ./payoffs_view { Payoffs }

pub view Play(game: Board) {
  if game.stage is :choosing(pasture) {
    <div class="with-sidebar">
      <div class="stack"><Choosing game={game} pasture={pasture}/></div>
      <aside class="stack"><Payoffs pasture={pasture} flock_size={game.flock.size}/></aside>
    </div>
  }
}
