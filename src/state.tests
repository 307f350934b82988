// These tests break each rule in `State.rules` on purpose. The mutations never do, so nothing else
// would notice if a rule were weakened or removed.
import ../share/fence { Pasture, flock_of }
import ./game { Stage }

const pasture = Pasture { near: 4, far: 9 }
const at_fence = Stage.choosing(pasture)

// Ann is the host, and Bo has joined.
fn sample_match(stage: Stage) -> Match {
  Match {
    title: "Friday",
    host_id: "ann",
    fence_count: 2,
    created: Moment.epoch(),
    flock: flock_of(2),
    stage,
  }
}

fn state_at(stage: Stage) -> State {
  var sample = State {}
  sample.matches.insert("CODE", sample_match(stage))
  sample
}

// Returns whether the rules let `user_id` make this edit.
fn is_allowed(before: State, user_id: Str, role: Int = 0, make_edit: fn(edit State)) -> Bool {
  var after = copy before, tx = saved_state.fake_tx(user_id, Moment.epoch(), role)
  make_edit(edit after)
  saved_state.run_rules(before, after, edit tx)
  tx.broken_rule is none
}

fn may_edit(before: State, user_id: Str, make_edit: fn(edit Match)) -> Bool {
  is_allowed(before, user_id, current => { _ = current.matches.update("CODE", make_edit) })
}

test "only staff can set someone else's name" {
  expect is_allowed(State {}, "ann", current => current.names.put("ann", "Ann"))
  expect not is_allowed(State {}, "bo", current => current.names.put("ann", "Ann"))
  expect is_allowed(State {}, "bo", Role.staff.rank(), current => current.names.put("ann", "Ann"))
}

test "a new match has only its host in it, and hasn't started" {
  fresh = Match { ..sample_match(:gathering), flock: flock_of(1) }
  expect is_allowed(State {}, "ann", current => current.matches.put("NEW", fresh))
  expect not is_allowed(State {}, "bo", current => current.matches.put("NEW", fresh))

  spoiled = each(sample_match(:gathering), Match { ..fresh, stage: at_fence })
  expect not is_allowed(State {}, "ann", current => current.matches.put("NEW", spoiled))
}

test "people join a match by themselves, and before it starts" {
  expect may_edit(state_at(:gathering), "cy", game => game.add_sheep("cy", "Cy"))
  expect not may_edit(state_at(:gathering), "ann", game => game.add_sheep("cy", "Cy"))
  expect not may_edit(state_at(at_fence), "cy", game => game.add_sheep("cy", "Cy"))
}

test "only the host sets the number of fences, and starts the match" {
  expect may_edit(state_at(:gathering), "ann", game => { game.fence_count = 9 })
  expect not may_edit(state_at(:gathering), "bo", game => { game.fence_count = 9 })
  expect not may_edit(state_at(at_fence), "ann", game => { game.fence_count = 9 })

  expect may_edit(state_at(:gathering), "ann", game => game.open_fence())
  expect not may_edit(state_at(:gathering), "bo", game => game.open_fence())
  expect not may_edit(state_at(at_fence), "ann", game => { game.stage = :gathering })
}
