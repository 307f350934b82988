// Plays a fence out: first the choices, then each wave, and then the points.
import icons { Icon }
import ../../share/fence { Fate, Fence, Outcome }
import ./meadow { Figure, Meadow }
import ./story
import ./words

const time_to_read_choices = 2.5s
const time_per_wave = 1.4s

// The children are the buttons that lead on, which appear once it has ended.
pub view Replay(played: Fence, my_id: Str = "", on.end, children: view() = view() {}) {
  live outcome = played.outcome()

  // This is 0 while the choices show, then the number of each wave, and then one more.
  var step = 0
  live has_ended = @step > @outcome.wave_count()

  fn end() {
    @step = @outcome.wave_count() + 1
    on.end()
  }

  task play_waves {
    run while not @has_ended

    await sleep(time_to_read_choices)
    while @step < @outcome.wave_count() {
      @step += 1
      await sleep(time_per_wave)
    }

    end()
  }

  live dozers = played.dozers()
  live figures = @outcome.fates.map(fate => {
    figure = if @has_ended { scored(fate) } else { at_wave(fate, @step, played.picks.size) }
    Figure { ..figure, has_dozed: @dozers.has(fate.sheep) }
  })

  <Meadow figures={@figures} pasture={played.pasture} my_id={my_id}/>
  <div class="card stack">
    <h2 role="status">
      if @has_ended {
        {story.headline(@outcome)}
      } else if @dozers.is_empty() {
        "Everyone has chosen…"
      } else {
        "Time ran out…"
      }
    </h2>
    if @step > 0 { <Commentary outcome={@outcome} step={@step}/> }
    <div class="row">
      if @has_ended {
        <button class="ghost" on.click={@step = 0}>
          <Icon name={icons.rotate_ccw}/>"Watch again"
        </button>
        children()
      } else {
        <button class="ghost" on.click={end()}><Icon name={icons.fast_forward}/>"Skip"</button>
      }
    </div>
  </div>
}

fn at_wave(fate: Fate, wave: Int, flock_size: Int) -> Figure {
  has_jumped = fate.wave is some(own_wave) and own_wave <= wave
  Figure { sheep: fate.sheep, says: words.choice(fate.waits_for, flock_size), has_jumped }
}

fn scored(fate: Fate) -> Figure {
  Figure {
    sheep: fate.sheep,
    says: words.gain(fate.points),
    tone: if fate.points > 0 { :good } else { :bad },
    has_jumped: fate.wave is not none,
  }
}

view Commentary(outcome: Outcome, step: Int) {
  <dl class="commentary" aria-live="polite">
    for wave in 1..=min(step, outcome.wave_count()) {
      <dt>"Wave {wave}"</dt>
      <dd>{story.of_wave(outcome, wave)}</dd>
    }
    if step > outcome.wave_count() {
      <dt>"Near side"</dt>
      <dd>{story.of_share(outcome.near)}</dd>
      <dt>"Far side"</dt>
      <dd>{story.of_share(outcome.far)}</dd>
    }
  </dl>
}
