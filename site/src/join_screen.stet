// Where an invitation's link leads.
import router
import ../../src/lobby
import ./layout { Shell }
import ./sheep_art { SheepArt }
import ./words

view JoinScreen(code: Text) at "/join/{code}" in Shell {
  live invitation = await Server.lobby.invitation(code)

  <title>"Join {@invitation.title}"</title>
  <div class="card stack invitation">
    <div class="huddle">
      for color in 0..@invitation.sheep_count { <SheepArt color={color}/> }
    </div>
    <h1>{@invitation.title}</h1>
    <p class="muted">
      "Hosted by {@invitation.host_name} · {@invitation.sheep_count} sheep · {words.fences(@invitation.fence_count)}"
    </p>
    if @invitation.has_joined {
      <a class="button primary" href="/matches/{code}">"Go to the match"</a>
    } else if @invitation.obstacle is some(obstacle) {
      <p class="alert warning">{obstacle}</p>
    } else {
      <button
        class="primary"
        on.click={
          await Server.lobby.join(code)
          router.replace("/matches/{code}")
        }
      >
        "Join this flock"
      </button>
    }
  </div>
}
