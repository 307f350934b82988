// Where an invitation's link leads.
import router
import ../../src/lobby
import ./byline { Byline }
import ./layout { Shell }
import ./sheep_art { SheepArt }
import ./standby_view { StandbyField }

view JoinScreen(code: Text) at "/join/{code}" in Shell {
  live invitation = await Server.lobby.invitation(code)

  <title>"Join {@invitation.title}"</title>
  <div class="card stack invitation">
    <div class="huddle">
      for color in 0..@invitation.sheep_count { <SheepArt color={color}/> }
    </div>
    <h1>{@invitation.title}</h1>
    <Byline
      class="muted"
      host_name={@invitation.host_name}
      sheep_count={@invitation.sheep_count}
      fence_count={@invitation.fence_count}
      clock={@invitation.clock}
    />
    if @invitation.has_joined {
      <a class="button primary" href="/matches/{code}">"Go to the match"</a>
    } else if @invitation.obstacle is some(obstacle) {
      <p class="alert warning">{obstacle}</p>
    } else {
      <form
        on.submit={
          await Server.lobby.join(code, form)
          router.replace("/matches/{code}")
        }
      >
        if @invitation.clock is not none {
          <StandbyField is_sent={not Server.lobby.join.pending.is_empty()}/>
        }
        <button class="primary">"Join this flock"</button>
      </form>
    }
  </div>
}
