// How to play, with a field to try it in. Visitors can read this too.
import ../../share/fence { Fence, Pasture, Pick }
import ../../share/sheep { Sheep }
import ./layout { PublicShell }
import ./replay_view { Replay }
import ./sheep_art { SheepLabel }
import ./words

view RulesScreen() at "/how-to-play" in PublicShell {
  <title>"How to play"</title>
  <h1>"How to play"</h1>
  <ol class="steps">
    <Step title="Read the signs">
      "Each fence has some clover on the near side, where the flock is, and some on the far side."
    </Step>
    <Step title="Choose in secret">
      "Say how many others must go over before you will, or that you never will. Choose 0 to lead, which costs a point."
    </Step>
    <Step title="Watch the waves">
      "Leaders jump first. Then whoever has seen enough go over follows, until nobody else will move."
    </Step>
    <Step title="Share the clover">
      "Each side's sheep split its clover evenly, and any left over is lost. A clover is a point, and the most points wins."
    </Step>
  </ol>
  <PracticeField/>
}

view Step(title: Str, children: view()) {
  <li><h2>{title}</h2><p class="muted">children()</p></li>
}

const names: [Str] = ["Ada", "Ben", "Cleo", "Dev"]

view PracticeField() {
  var choices: List<Int> = [0, 1, 2, 4]
  live played = Fence {
    pasture: Pasture { near: 9, far: 20 },
    picks: List.filled_by(names.size, i => Pick {
      sheep: Sheep { id: names[i], name: names[i], color: i },
      waits_for: @choices[i],
    }),
  }

  <div class="with-sidebar">
    <div class="stack">
      <Replay played={@played} key={@choices.map(choice => "{choice}").join(" ")}/>
    </div>
    <aside class="card stack">
      <h2>"Practice field"</h2>
      <p class="muted">"Choose for each sheep, and see what happens. What if nobody leads?"</p>
      for i, name in names key i {
        <div class="practice-choice">
          <SheepLabel name={name} color={i}/>
          <select aria-label="{name}'s choice" value={edit @choices[i]}>
            for waits_for in 0..=names.size {
              <option value="{waits_for}">{words.choice(waits_for, names.size)}</option>
            }
          </select>
        </div>
      }
    </aside>
  </div>
}
