// How to play, with a field to try it in. Visitors can read this too.
import ../../share/fence { Fence, Pasture, Pick }
import ../../share/sheep { Sheep }
import ./layout { PublicShell }
import ./replay_view { Replay }
import ./sheep_art { SheepLabel }
import ./words

view RulesScreen() at "/how-to-play" in PublicShell {
  <title>"How to play"</title>
  <h1>"How to play"</h1>
  <ol class="steps">
    <Step title="Read the signs">
      "Each fence has some clover on the near side, where the flock is, and some on the far side."
    </Step>
    <Step title="Choose in secret">
      "Say how many others must go over before you will, or that you never will. Choose 0 to lead, which costs a point."
    </Step>
    <Step title="Watch the waves">
      "Leaders jump first. Then whoever has seen enough go over follows, until nobody else will move."
    </Step>
    <Step title="Share the clover">
      "Each side's sheep split its clover evenly, and any left over is lost. A clover is a point, and the most points wins."
    </Step>
  </ol>
  <PracticeField/>
  <TimedMatches/>
}

view TimedMatches() {
  <section>
    <h2>"Playing against the clock"</h2>
    <div class="columns">
      <div>
        <h3>"The clock"</h3>
        <p class="muted">
          "A host can give each fence 30 seconds, 2 minutes or 1 day. Every fence after the first gets 20 seconds more, for watching the last one. If a sheep leaves, the clock starts afresh. Once a timed match has started, nobody can be sent home."
        </p>
      </div>
      <div>
        <h3>"Your standby"</h3>
        <p class="muted">
          "To enter a timed match, you pick a standby: Lead, Follow the first sheep, Never, or Same again. If time runs out and you have no choice in, it's played like any choice, and that fence marks you “Dozed”. It's secret until then, and you can change it until the match ends."
        </p>
      </div>
      <div>
        <h3>"Same again"</h3>
        <p class="muted">
          "This standby repeats your choice at the fence before, even if a standby made it for you. If there's none to repeat yet, as at the start of a rematch, it plays Never. It also plays Never if too few sheep are left for that choice."
        </p>
      </div>
      <div>
        <h3>"The nap"</h3>
        <p class="muted">
          "If time runs out and no person has a choice in, the flock naps, and nothing is played. The next choice wakes it and starts the clock afresh. So does a sheep's leaving."
        </p>
      </div>
    </div>
  </section>
}

view Step(title: Str, children: view()) {
  <li><h2>{title}</h2><p class="muted">children()</p></li>
}

const names: [Str] = ["Ada", "Ben", "Cleo", "Dev"]

view PracticeField() {
  var choices: List<Int> = [0, 1, 2, 4]
  live played = Fence {
    pasture: Pasture { near: 9, far: 20 },
    picks: List.filled_by(names.size, i => Pick {
      sheep: Sheep { id: names[i], name: names[i], color: i },
      waits_for: @choices[i],
    }),
  }

  <div class="with-sidebar">
    <div class="stack">
      <Replay played={@played} key={@choices.map(choice => "{choice}").join(" ")}/>
    </div>
    <aside class="card stack">
      <h2>"Practice field"</h2>
      <p class="muted">"Choose for each sheep, and see what happens. What if nobody leads?"</p>
      for i, name in names key i {
        <div class="practice-choice">
          <SheepLabel name={name} color={i}/>
          <select aria-label="{name}'s choice" value={edit @choices[i]}>
            for waits_for in 0..=names.size {
              <option value="{waits_for}">{words.choice(waits_for, names.size)}</option>
            }
          </select>
        </div>
      }
    </aside>
  </div>
}
