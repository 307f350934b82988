// These tests break each rule in `State.rules` on purpose. The mutations never do, so nothing else
// would notice if a rule were weakened or removed.
import ../share/fence { Pasture, Pick, fence_with, flock_of }
import ./game { Stage }

const pasture = Pasture { near: 4, far: 9 }
const at_fence = Stage.choosing(pasture)

// Ann is the host, and Bo has joined.
fn sample_match(stage: Stage) -> Match {
  Match {
    title: "Friday",
    host_id: "ann",
    fence_count: 2,
    created: Moment.epoch(),
    flock: flock_of(2),
    stage,
  }
}

fn state_at(stage: Stage) -> State {
  var sample = State {}
  sample.matches.insert("CODE", sample_match(stage))
  sample
}

// Returns whether the rules let `user_id` make this edit.
fn is_allowed(before: State, user_id: Str, role: Int = 0, make_edit: fn(edit State)) -> Bool {
  var after = copy before, tx = saved_state.fake_tx(user_id, Moment.epoch(), role)
  make_edit(edit after)
  saved_state.run_rules(before, after, edit tx)
  tx.broken_rule is none
}

fn may_edit(before: State, user_id: Str, make_edit: fn(edit Match)) -> Bool {
  is_allowed(before, user_id, current => { _ = current.matches.update("CODE", make_edit) })
}

test "only staff can set someone else's name" {
  expect is_allowed(State {}, "ann", current => current.names.put("ann", "Ann"))
  expect not is_allowed(State {}, "bo", current => current.names.put("ann", "Ann"))
  expect is_allowed(State {}, "bo", Role.staff.rank(), current => current.names.put("ann", "Ann"))
}

test "a new match has no person but its host, and hasn't started" {
  fresh = Match { ..sample_match(:gathering), flock: flock_of(1) }
  expect is_allowed(State {}, "ann", current => current.matches.put("NEW", fresh))
  expect not is_allowed(State {}, "bo", current => current.matches.put("NEW", fresh))

  spoiled = each(
    sample_match(:gathering),
    Match { ..fresh, stage: at_fence },
    Match { ..fresh, played: [fence_with(9, 9, [0])] },
  )
  expect not is_allowed(State {}, "ann", current => current.matches.put("NEW", spoiled))
}

test "people join a match by themselves, and before it starts" {
  expect may_edit(state_at(:gathering), "cy", game => game.add_sheep("cy", "Cy"))
  expect not may_edit(state_at(:gathering), "ann", game => game.add_sheep("cy", "Cy"))
  expect not may_edit(state_at(at_fence), "cy", game => game.add_sheep("cy", "Cy"))
}

test "only the host adds a farm sheep, and a person can't be turned into one to skip their choice" {
  expect may_edit(state_at(:gathering), "ann", game => game.add_sheep("farm", "Pip", farm: :pip))
  expect not may_edit(state_at(:gathering), "bo", game => game.add_sheep("farm", "Pip", farm: :pip))
  expect not may_edit(state_at(at_fence), "ann", game => { game.flock[1].farm = :pip })
}

test "only the host sets the number of fences, and starts the match" {
  expect may_edit(state_at(:gathering), "ann", game => { game.fence_count = 9 })
  expect not may_edit(state_at(:gathering), "bo", game => { game.fence_count = 9 })
  expect not may_edit(state_at(at_fence), "ann", game => { game.fence_count = 9 })

  expect may_edit(state_at(:gathering), "ann", game => game.open_fence())
  expect not may_edit(state_at(:gathering), "bo", game => game.open_fence())
  expect not may_edit(state_at(at_fence), "ann", game => { game.stage = :gathering })
}

test "only the host sends another sheep home, or hands the match over" {
  expect may_edit(state_at(at_fence), each("ann", "bo"), game => game.remove_sheep("bo"))
  expect not may_edit(state_at(at_fence), "bo", game => game.remove_sheep("ann"))
  expect not may_edit(state_at(at_fence), "bo", game => { game.host_id = "bo" })
  expect not may_edit(state_at(:finished), "ann", game => game.remove_sheep("bo"))
}

test "a match is only deleted by the last person in it" {
  var alone = state_at(:gathering)
  expect not is_allowed(alone, "ann", current => current.matches.remove("CODE"))
  _ = alone.matches.update("CODE", game => game.remove_sheep("bo"))
  expect is_allowed(alone, "ann", current => current.matches.remove("CODE"))
  expect not is_allowed(alone, "bo", current => current.matches.remove("CODE"))
}

// ## Choices

fn seal(edit current: State, sheep_id: Str, waits_for: Int, turn: Int = 0) {
  current.choices.put(("CODE", turn, sheep_id), Private(sheep_id, Choice { waits_for }))
}

// Ann has chosen to lead, and Bo to follow.
fn both_chosen() -> State {
  var sample = state_at(at_fence)
  seal(edit sample, "ann", 0)
  seal(edit sample, "bo", 1)
  sample
}

fn picks_of(choices: [Int]) -> List<Pick> { fence_with(0, 0, choices).picks }

test "a sheep chooses only for itself, and at the open fence" {
  expect is_allowed(state_at(at_fence), "bo", current => seal(edit current, "bo", 1))
  expect not is_allowed(state_at(at_fence), "ann", current => seal(edit current, "bo", 1))
  expect not is_allowed(state_at(at_fence), "cy", current => seal(edit current, "cy", 1))
  expect not is_allowed(state_at(at_fence), "bo", current => seal(edit current, "bo", 1, turn: 1))
  expect not is_allowed(state_at(:finished), "bo", current => seal(edit current, "bo", 1))
  expect not is_allowed(both_chosen(), "ann", current => current.choices.remove(("CODE", 0, "bo")))
}

test "no choice is revealed until every sheep has made one" {
  var only_ann = state_at(at_fence)
  seal(edit only_ann, "ann", 0)
  expect not may_edit(only_ann, "ann", game => game.play_fence(picks_of([0])))
  expect not may_edit(only_ann, "ann", game => game.play_fence(picks_of([0, 1])))
  expect may_edit(both_chosen(), "ann", game => game.play_fence(picks_of([0, 1])))
}

test "what's revealed is what was chosen, at the clover that was posted" {
  expect not may_edit(both_chosen(), "ann", game => game.play_fence(picks_of([0, 2])))
  expect not may_edit(both_chosen(), "ann", game => {
    game.play_fence(picks_of([0, 1]))
    game.played[0].pasture.far = 99
  })
}

test "a fence that has been played never changes" {
  var played = both_chosen()
  _ = played.matches.update("CODE", game => game.play_fence(picks_of([0, 1])))
  expect not may_edit(played, "ann", game => { game.played[0].picks[0].waits_for = 2 })
  expect not may_edit(played, "ann", game => game.played.clear())
}

test "posted clover stays, and a match ends at its last fence" {
  richer = Stage.choosing(Pasture { near: 4, far: 99 })
  expect not may_edit(state_at(each(at_fence, :finished)), "ann", game => { game.stage = richer })

  var at_last_fence = both_chosen()
  _ = at_last_fence.matches.update("CODE", game => { game.fence_count = 1 })
  (before, next) = each((at_last_fence, richer), (both_chosen(), Stage.finished))
  expect not may_edit(before, "ann", game => {
    game.play_fence(picks_of([0, 1]))
    game.stage = next
  })
}

test "the choices from an earlier turn never count again" {
  expect not may_edit(both_chosen(), "ann", game => { game.turn -= 1 })
  expect not may_edit(both_chosen(), "ann", game => {
    game.play_fence(picks_of([0, 1]))
    game.turn = 0
  })
}
