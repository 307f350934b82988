// The first screen has a person's matches, and the ways into a new one.
import router
import ../../share/codes
import ../../share/fence_clock { FenceClock }
import ../../src/lobby
import ../../share/limits { max_fences }
import ../../src/matches { CurrentMatch }
import ./countdown { TimeLeft, countdown_to }
import ./layout { Field, Shell }
import ./past_matches { PastMatches }
import ./sheep_art { SheepArt }
import ./standby_view { StandbyField }
import ./timekeeping { server_clock }
import ./words

view HomeScreen() at "/" in Shell {
  live current = await Server.matches.current()
  live past = await Server.matches.past()
  live clock = server_clock(@current.filter_map(game => game.deadline))

  <h1>"Your matches"</h1>
  <div class="with-sidebar">
    <div class="stack">
      if @current.is_empty() {
        <div class="empty">
          <span class="mascot"><SheepArt color={1}/></span>
          <h2>"The meadow is quiet"</h2>
          <p>"Host a match and invite your friends, or join one of theirs."</p>
        </div>
      }
      for game in @current { <MatchCard game={game} clock={@clock}/> }
    </div>
    <aside class="stack"><HostForm/><JoinForm/></aside>
    if not @past.is_empty() { <PastMatches past={@past}/> }
  </div>
}

view MatchCard(game: CurrentMatch, clock: server_clock) {
  live countdown = countdown_to(game.deadline, clock)

  <a class="card row match" href="/matches/{game.code}">
    <div>
      <h2>{game.title}</h2>
      <small class="muted">
        "{game.flock.size} sheep · "
        if game.status is :gathering {
          {words.fences(game.fence_count)}
        } else {
          "fence {game.fence_number} of {game.fence_count}"
        }
        if game.deadline is not none { " · " <TimeLeft countdown={@countdown}/> }
      </small>
    </div>
    match game.status {
      :gathering => <span class="badge end">"Gathering"</span>
      :your_move => <span class="badge warning end">"Your move"</span>
      :waiting => <span class="badge end">"Waiting for others"</span>
      :napping => <span class="badge warning end">"Napping"</span>
      :sent_home => <span class="badge end">"Sent home"</span>
    }
    <div class="parade">
      for sheep in game.flock { <SheepArt color={sheep.color}/> }
    </div>
  </a>
}

view HostForm() {
  var clock: FenceClock? = none

  <form
    class="card"
    on.submit={
      code = await Server.matches.host(form)
      router.push("/matches/{code}")
    }
  >
    <h2>"Host a match"</h2>
    <Field
      label="Match name"
      name="title"
      placeholder="Friday night flock"
      required
      autocomplete="off"
    />
    <label>
      "Fences"
      <select name="fence_count" value="5">
        for count in 1..=max_fences { <option value="{count}">"{count}"</option> }
      </select>
    </label>
    <label>
      "Clock on each fence"
      <select name="clock" value={edit @clock}>
        <option value="">"No clock"</option>
        for choice in FenceClock.all { <option value={choice.name}>{choice.label}</option> }
      </select>
    </label>
    if @clock is not none {
      <StandbyField is_sent={not Server.matches.host.pending.is_empty()}/>
    }
    <button class="primary">"Gather a flock"</button>
  </form>
}

view JoinForm() {
  action join(typed: Text) {
    skip if running

    code = codes.from_typed(typed)
    await Server.lobby.join(code) catch e {
      // The invitation shows the clock, and asks for one.
      if e.code == "needs_standby" { return router.push("/join/{code}") }
      fail e
    }

    router.push("/matches/{code}")
  }

  <form class="card" on.submit={join(form)}>
    <h2>"Join a friend's"</h2>
    <Field
      label="Match code"
      name="typed"
      placeholder="ABCD 2345"
      required
      autocomplete="off"
      autocapitalize="characters"
    />
    <button>"Join"</button>
  </form>
}
