// Picking a standby on the way into a timed match, and changing it there.
import icons { Icon }
import ../../share/standby { Standby }
import ../../src/board { Board }
import ../../src/standbys

const purpose =
  "It's played for you if time runs out before you choose. Nobody else sees it until then."

const about_same_again =
  "Same again repeats your last choice in this match. If there's none yet, it plays Never."

// This starts blank, since nobody's standby is picked for them. While its form is being sent, it
// has to go on showing what was sent.
pub view StandbyField(is_sent: Bool) {
  <div>
    <label>
      "Your standby"
      <select name="standby" data-never-store="" disabled={is_sent}>
        <option value="">"Pick one…"</option>
        <StandbyOptions/>
      </select>
    </label>
    <small class="muted">"{purpose} {about_same_again}"</small>
  </div>
}

// Like a choice, it stays covered unless its owner asks to see it.
pub view StandbyCard(game: Board) {
  var is_shown = false

  if game.stage is not :finished and game.my_standby is some(saved) {
    <div class="card stack standby">
      <div class="row">
        <h2>"Your standby"</h2>
        <button class="end" aria-pressed={@is_shown} on.click={@is_shown = not @is_shown}>
          <Icon name={icons.eye}/>"See or change"
        </button>
      </div>
      if @is_shown {
        <select
          aria-label="Your standby"
          data-never-store=""
          value={Server.standbys.change.pending_for(game.code)?.standby else saved}
          on.change={Server.standbys.change(game.code, value)}
        >
          <StandbyOptions/>
        </select>
      }
      <small class="muted">
        {purpose} if @is_shown { " {about_same_again}" }
      </small>
    </div>
  }
}

view StandbyOptions() {
  for choice in Standby.all { <option value={choice.name}>{choice.label}</option> }
}
