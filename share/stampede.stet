// Who jumps, and when. A sheep's choice is how many others have to go over before it follows.

// The wave that a sheep jumps in, counting from 1. It's none for a sheep that stays.
pub type Wave = Int?

// Runs the waves until nobody else will move, and returns each sheep's wave.
pub fn run(choices: [Int]) -> List<Wave> {
  claim terminates
  claim never panics
  claim result.size == choices.size

  // There are no more waves than sheep.
  claim every jump in result {
    if jump is some(wave) { wave <= choices.size }
  }

  // A sheep jumps only when enough others have jumped in earlier waves, and no later than that.
  claim every i in 0..choices.size {
    if result[i] is some(wave) { is_first_chance(result, choices[i], wave) }
  }

  // Nobody who stays has seen enough others go over.
  claim every i in 0..choices.size {
    if result[i] is none { result.count(wave => wave is not none) < choices[i] }
  }

  // A flock without a leader stays put.
  claim if choices.all(choice => choice > 0) { result.all(wave => wave is none) }

  var waves = List<Wave>.filled(choices.size, none), wave = 1
  loop {
    // Each wave so far has taken at least one more sheep over.
    decreases choices.size + 1 - wave
    invariant 1 <= wave <= waves.count(it => it is not none) + 1
    invariant every i in 0..choices.size {
      if waves[i] is some(earlier) {
        earlier < wave and is_first_chance(waves, choices[i], earlier)
      }
    }

    invariant every i in 0..choices.size {
      if waves[i] is none and wave > 1 { jumped_before(waves, wave - 1) < choices[i] }
    }

    next = after_wave(choices, waves, wave)
    if next == waves { return waves }
    waves = next
    wave += 1
  }
}

// The sheep are counted before any of them moves, so those in one wave can't set each other off.
fn after_wave(choices: [Int], waves: [Wave], wave: Int) -> List<Wave> {
  require waves.size == choices.size

  over = waves.count(it => it is not none)
  List.filled_by(waves.size, i => {
    if waves[i] is none and choices[i] <= over { some(wave) } else { waves[i] }
  })
}

spec fn jumped_before(waves: [Wave], wave: Int) -> Int {
  waves.count(it => it is some(earlier) and earlier < wave)
}

// Whether `wave` is the first to start with at least `choice` sheep on the far side.
spec fn is_first_chance(waves: [Wave], choice: Int, wave: Int) -> Bool {
  wave >= 1
    and jumped_before(waves, wave) >= choice
    and (wave == 1 or jumped_before(waves, wave - 1) < choice)
}
