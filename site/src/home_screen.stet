// The first screen has a person's matches, and the ways into a new one.
import ../../share/limits { max_fences }
import ../../src/matches { CurrentMatch }
import ./layout { Field, Shell }

view HomeScreen() at "/" in Shell {
  live current = await Server.matches.current()

  <h1>"Your matches"</h1>
  <ul class="list">
    for game in @current { <MatchRow game={game}/> }
  </ul>
  <HostForm/>
}

view MatchRow(game: CurrentMatch) {
  <li>
    <div>
      <strong>{game.title}</strong>
      <small>"{game.sheep_count} sheep · {game.fence_count.with_noun("fence", "fences")}"</small>
    </div>
  </li>
}

view HostForm() {
  <form class="card" on.submit={_ = await Server.matches.host(form)}>
    <h2>"Host a match"</h2>
    <Field
      label="Match name"
      name="title"
      placeholder="Friday night flock"
      required
      autocomplete="off"
    />
    <label>
      "Fences"
      <select name="fence_count" value="5">
        for count in 1..=max_fences { <option value="{count}">"{count}"</option> }
      </select>
    </label>
    <button class="primary">"Gather a flock"</button>
  </form>
}
