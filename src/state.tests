// These tests break each of the rules and invariants on purpose. The mutations never do, so nothing
// else would notice if a rule were weakened or removed.
import ../share/fence { Fence, Pasture, Pick }
import ../share/fence_clock { FenceClock }
import ../share/helpers { fence_with, flock_of }
import ../share/sheep { FarmSheep }
import ../share/standings { SentHome }
import ./game { Match, Stage }

const now = Moment.epoch() + 1h  // when each change is made
const pasture = Pasture { near: 4, far: 9 }
const at_fence = Stage.choosing(pasture)

// Ann is the host, and Bo has joined.
fn sample_match(stage: Stage) -> Match {
  Match {
    title: "Friday",
    host_id: "ann",
    fence_count: 2,
    created: Moment.epoch(),
    flock: flock_of(2),
    stage,
  }
}

fn state_with(game: Match) -> State {
  var sample = State {}
  sample.matches.insert("CODE", game)
  sample
}

fn state_at(stage: Stage) -> State { state_with(sample_match(stage)) }

// Returns the name of the first rule that `user_id` would break by this change.
fn broken_rule(before: State, user_id: Str, role: Int = 0, make_edit: fn(edit State)) -> Text? {
  var after = copy before, tx = saved_state.fake_tx(user_id, now, role)
  make_edit(edit after)
  saved_state.run_rules(before, after, edit tx)
  tx.broken_rule.map(error => "{error}")
}

fn is_allowed(before: State, user_id: Str, role: Int = 0, make_edit: fn(edit State)) -> Bool {
  broken_rule(before, user_id, role, make_edit) is none
}

// A test gives some words of the rule that it's about, so that another rule can't pass it instead.
fn breaks(words: Str, before: State, user_id: Str, make_edit: fn(edit State)) -> Bool {
  broken_rule(before, user_id, 0, make_edit) is some(name) and name.contains(words)
}

fn may_edit(before: State, user_id: Str, make_edit: fn(edit Match)) -> Bool {
  is_allowed(before, user_id, current => { _ = current.matches.update("CODE", make_edit) })
}

fn edit_breaks(words: Str, before: State, user_id: Str, make_edit: fn(edit Match)) -> Bool {
  breaks(words, before, user_id, current => { _ = current.matches.update("CODE", make_edit) })
}

fn Match.send_home(edit self, id: Str) {
  sheep = @flock.first_where(it => it.id == id) else panic("it's in the flock")
  @sent_home.push(SentHome { sheep, fence_number: @played.size + 1 })
  @remove_sheep(id, now)
}

test "only staff can set someone else's name" {
  rule = "someone else's name"
  expect is_allowed(State {}, "ann", current => current.names.put("ann", "Ann"))
  expect breaks(rule, State {}, "bo", current => current.names.put("ann", "Ann"))
  expect is_allowed(State {}, "bo", Role.staff.rank(), current => current.names.put("ann", "Ann"))
}

test "a new match has no person but its host, and hasn't started" {
  rule = "a new match"
  fresh = Match { ..sample_match(:gathering), flock: flock_of(1) }
  expect is_allowed(State {}, "ann", current => current.matches.put("NEW", fresh))
  expect breaks(rule, State {}, "bo", current => current.matches.put("NEW", fresh))

  spoiled = each(
    sample_match(:gathering),
    Match { ..fresh, stage: at_fence },
    Match { ..fresh, sent_home: [SentHome { sheep: flock_of(2)[1], fence_number: 1 }] },
    Match { ..fresh, played: [fence_with(9, 9, [0])] },
  )
  expect breaks(rule, State {}, "ann", current => current.matches.put("NEW", spoiled))
}

test "people join a match by themselves, and before it starts" {
  rule = "join a match"
  expect may_edit(state_at(:gathering), "cy", game => game.add_sheep("cy", "Cy"))
  expect edit_breaks(rule, state_at(:gathering), "ann", game => game.add_sheep("cy", "Cy"))
  expect edit_breaks(rule, state_at(at_fence), "cy", game => game.add_sheep("cy", "Cy"))
}

test "nobody enters more matches than one person may have" {
  (stage, age, count, has_room) = each(
    (Stage.gathering, 48h, 19, true),
    (Stage.gathering, 48h, 20, false),
    (Stage.finished, 23h, 198, true),
    (Stage.finished, 23h, 199, false),
    (Stage.finished, 25h, 199, true),
  )
  var before = state_at(:gathering)
  cy_alone = Match { ..sample_match(:gathering), host_id: "cy", flock: flock_of(3)[2..] }
  if stage is :finished { before.matches.insert("OPEN", cy_alone) }

  // Someone else's match doesn't count, though it comes next in the index.
  before.matches.insert("DI", Match { ..cy_alone, host_id: "di", flock: flock_of(4)[3..], stage })

  // A match counts from when it was hosted, however lately it ended.
  for i in 0..count {
    before.matches.insert("{i}", Match { ..cy_alone, stage, created: now - age, ended: now })
  }

  is_joining = each(true, false)
  broken = broken_rule(before, "cy", current => {
    if is_joining {
      _ = current.matches.update("CODE", game => game.add_sheep("cy", "Cy"))
    } else {
      current.matches.put("NEW", cy_alone)
    }
  })

  expect if has_room { broken is none } else { broken?.contains("more matches") == true }
}

test "only the host adds a farm sheep, and a person can't be turned into one to skip their choice" {
  rule = "join a match"
  expect may_edit(state_at(:gathering), "ann", game => game.add_sheep("farm", "Pip", farm: :pip))
  expect edit_breaks(
    rule,
    state_at(:gathering),
    "bo",
    game => game.add_sheep("farm", "Pip", farm: :pip),
  )
  expect edit_breaks(rule, state_at(at_fence), "ann", game => { game.flock[1].farm = :pip })
}

test "only the host sets the number of fences, and starts the match" {
  rule = "sets the number"
  expect may_edit(state_at(:gathering), "ann", game => { game.fence_count = 9 })
  expect edit_breaks(rule, state_at(:gathering), "bo", game => { game.fence_count = 9 })
  expect edit_breaks(rule, state_at(at_fence), "ann", game => { game.fence_count = 9 })

  expect may_edit(state_at(:gathering), "ann", game => game.open_fence(now))
  expect edit_breaks(rule, state_at(:gathering), "bo", game => game.open_fence(now))
  expect edit_breaks(rule, state_at(at_fence), "ann", game => { game.stage = :gathering })
}

test "only the host sends another sheep home, or hands the match over" {
  rule = "sends another sheep home"
  expect may_edit(state_at(at_fence), "ann", game => game.send_home("bo"))
  expect may_edit(state_at(at_fence), "bo", game => game.remove_sheep("bo", now))
  expect edit_breaks(rule, state_at(at_fence), "bo", game => game.remove_sheep("ann", now))
  expect edit_breaks(rule, state_at(at_fence), "bo", game => { game.host_id = "bo" })
  expect edit_breaks(
    "a match ends",
    state_at(:finished),
    "bo",
    game => game.remove_sheep("bo", now),
  )
}

test "a sheep is only sent home from a fence once it has kept the flock waiting" {
  (rule, open) = ("kept the flock waiting", sample_match(at_fence))
  var with_farm_sheep = copy open
  with_farm_sheep.flock[1].farm = :pip
  (before, is_fair) = each(
    (state_with(Match { ..open, asked: now - 2m }), true),
    (state_with(Match { ..open, asked: now - 2m + 1ms }), false),
    (state_with(Match { ..open, asked: now + 1h }), false),  // The clock was set back.
    (state_with(Match { ..open, created: now - 2m }), true),
    (state_with(Match { ..open, created: now - 2m + 1ms }), false),
    (state_with(with_farm_sheep), false),
    (both_chosen(), false),
  )
  expect may_edit(before, "ann", game => game.send_home("bo")) == is_fair
  expect edit_breaks(rule, before, "ann", game => game.send_home("bo")) != is_fair
}

test "a match is only deleted by the last person in it" {
  rule = "only deleted"
  var alone = state_at(:gathering)
  expect breaks(rule, alone, "ann", current => current.matches.remove("CODE"))
  _ = alone.matches.update("CODE", game => game.remove_sheep("bo", now))
  expect is_allowed(alone, "ann", current => current.matches.remove("CODE"))
  expect breaks(rule, alone, "bo", current => current.matches.remove("CODE"))
}

test "a match's times are when those things happened" {
  rule = "a match's times"
  expect edit_breaks(rule, state_at(at_fence), "bo", game => game.remove_sheep("bo", now - 1s))
  expect edit_breaks(rule, state_at(:gathering), "ann", game => game.open_fence(now - 2m))
  expect edit_breaks(rule, state_at(at_fence), "ann", game => { game.asked = now - 2m })
  expect edit_breaks(rule, state_at(:finished), "bo", game => { game.ended = now })
  expect edit_breaks(rule, state_at(at_fence), "ann", game => { game.created -= 1h })
}

test "a match that was saved without its end is listed by when it was hosted" {
  var db = State {}
  over = sample_match(:finished)
  db.matches.insert("A", Match { ..over, created: now + 2h })
  db.matches.insert("B", Match { ..over, ended: now + 1h })
  db.matches.insert("C", Match { ..over, created: now })
  expect db.matches.all_by(it => it.past).under("bo").keys() == ["C", "B", "A"]
}

// ## Sheep that were sent home

// Cy has been sent home. Ann is still playing Bo, who may be a farm sheep.
fn without_cy(farm: FarmSheep? = none, stage: Stage = at_fence) -> State {
  var game = Match { ..sample_match(at_fence), flock: flock_of(3) }
  game.flock[1].farm = farm
  game.send_home("cy")
  state_with(Match { ..game, stage })
}

test "once a match has started, nobody takes another sheep out of its standings" {
  rule = "out of its standings"
  expect edit_breaks(rule, state_at(at_fence), "ann", game => game.remove_sheep("bo", now))
  expect edit_breaks(rule, without_cy(), each("ann", "bo"), game => game.sent_home.clear())
  expect may_edit(without_cy(), "cy", game => game.sent_home.clear())
  expect may_edit(state_at(:gathering), "ann", game => game.remove_sheep("bo", now))
  expect breaks("only deleted", without_cy(:pip), "ann", current => current.matches.remove("CODE"))
}

test "a sheep is only marked as sent home when that happens" {
  rule = "only marked"
  expect edit_breaks(rule, state_at(at_fence), "bo", game => game.send_home("bo"))
  expect edit_breaks(rule, state_at(:gathering), "ann", game => game.send_home("bo"))
  expect edit_breaks(rule, without_cy(), "ann", game => { game.sent_home[0].fence_number = 2 })
  mark = SentHome { sheep: flock_of(4)[each(1, 3)], fence_number: 1 }
  expect edit_breaks(rule, without_cy(), "ann", game => game.sent_home.push(mark))
}

test "a sheep that was sent home can't choose, come back, host, or leave once it's over" {
  (open, over) = (without_cy(), without_cy(:pip, :finished))
  expect breaks("only for itself", open, "cy", current => seal(edit current, "cy", 1, turn: 1))
  expect edit_breaks("join a match", open, "cy", game => game.flock.push(flock_of(3)[2]))
  expect edit_breaks("the host is a person", open, "ann", game => { game.host_id = "cy" })
  expect edit_breaks("a match ends", over, "cy", game => game.sent_home.clear())
}

test "only the last person can end a match early, and only if a sheep was sent home" {
  rule = "a match ends"
  expect may_edit(without_cy(:pip), "ann", game => game.finish(now))
  expect edit_breaks(rule, without_cy(:pip), "cy", game => game.finish(now))
  expect edit_breaks(rule, without_cy(), "ann", game => game.finish(now))

  var alone = without_cy(:pip)
  _ = alone.matches.update("CODE", game => game.sent_home.clear())
  expect edit_breaks(rule, alone, "ann", game => game.finish(now))
}

// ## Flocks

test "a flock has at most 12 sheep" {
  var eleven = sample_match(:gathering)
  for i in 3..=11 { eleven.add_sheep("{i}", "Sam") }
  expect may_edit(state_with(eleven), "12", game => game.add_sheep("12", "Sam"))

  var twelve = eleven
  twelve.add_sheep("12", "Sam")
  expect edit_breaks("at most 12", state_with(twelve), "13", game => game.add_sheep("13", "Sam"))
}

test "a fence is never open to one sheep" {
  alone = state_with(Match { ..sample_match(:gathering), flock: flock_of(1) })
  expect edit_breaks("at least 2", alone, "ann", game => game.open_fence(now))
  expect edit_breaks("at least 2", state_at(at_fence), "bo", game => {
    game.remove_sheep("bo", now)
    game.stage = at_fence
    game.ended = none
  })
}

test "no sheep is in a flock twice" {
  id = each("ann", "bo")
  expect edit_breaks("twice", state_at(:gathering), id, game => game.add_sheep(id, "Sam"))
}

test "the host is a person in the flock" {
  (rule, before) = ("the host is a person", state_at(:gathering))
  expect may_edit(before, "ann", game => { game.host_id = "bo" })
  expect edit_breaks(rule, before, "ann", game => { game.host_id = "cy" })
  expect edit_breaks(rule, before, "ann", game => game.remove_sheep("ann", now))
  expect edit_breaks(rule, before, "ann", game => {
    game.add_sheep("farm", "Pip", farm: :pip)
    game.host_id = "farm"
  })
}

// The rules keep a change from making these, so only another release could have saved one.
test "a match plays all its fences, and no more" {
  (stage, count) =
    each((Stage.gathering, 1), (at_fence, 2), (Stage.finished, 1), (Stage.finished, 3))
  played = List.filled(count, fence_with(4, 9, [0, 1]))
  before = state_with(Match { ..sample_match(stage), played })
  expect edit_breaks("all its fences", before, "ann", game => { game.title = "Monday" })
}

// ## Choices

fn seal(edit current: State, sheep_id: Str, waits_for: Int, turn: Int = 0) {
  current.choices.put(("CODE", turn, sheep_id), Private(sheep_id, Choice { waits_for }))
}

// Ann has chosen to lead, and Bo to follow.
fn both_chosen() -> State {
  var sample = state_at(at_fence)
  seal(edit sample, "ann", 0)
  seal(edit sample, "bo", 1)
  sample
}

fn picks_of(choices: [Int]) -> List<Pick> { fence_with(0, 0, choices).picks }

test "a sheep chooses only for itself, and at the open fence" {
  rule = "only for itself"
  expect is_allowed(state_at(at_fence), "bo", current => seal(edit current, "bo", 1))
  expect breaks(rule, state_at(at_fence), "ann", current => seal(edit current, "bo", 1))
  expect breaks(rule, state_at(at_fence), "cy", current => seal(edit current, "cy", 1))
  expect breaks(rule, state_at(at_fence), "bo", current => seal(edit current, "bo", 1, turn: 1))
  expect breaks(rule, state_at(:finished), "bo", current => seal(edit current, "bo", 1))
  expect breaks(rule, both_chosen(), "ann", current => current.choices.remove(("CODE", 0, "bo")))
}

test "no choice is revealed until every sheep has made one" {
  rule = "a fence is played"
  var only_ann = state_at(at_fence)
  seal(edit only_ann, "ann", 0)
  expect edit_breaks(rule, only_ann, "ann", game => game.play_fence(picks_of([0]), now))
  expect edit_breaks(rule, only_ann, "ann", game => game.play_fence(picks_of([0, 1]), now))
  expect may_edit(both_chosen(), "ann", game => game.play_fence(picks_of([0, 1]), now))
}

test "what's revealed is what was chosen, at the clover that was posted" {
  rule = "a fence is played"
  expect edit_breaks(rule, both_chosen(), "ann", game => game.play_fence(picks_of([0, 2]), now))
  expect edit_breaks(rule, both_chosen(), "ann", game => {
    game.play_fence(picks_of([0, 1]), now)
    game.played[0].pasture.far = 99
  })
}

test "a fence that has been played never changes" {
  rule = "a fence is played"
  var played = both_chosen()
  _ = played.matches.update("CODE", game => game.play_fence(picks_of([0, 1]), now))
  expect edit_breaks(rule, played, "ann", game => { game.played[0].picks[0].waits_for = 2 })
  expect edit_breaks(rule, played, "ann", game => game.played.clear())
}

test "posted clover stays, and a match ends at its last fence" {
  rule = "posted clover stays"
  richer = Stage.choosing(Pasture { near: 4, far: 99 })
  expect edit_breaks(rule, state_at(each(at_fence, :finished)), "ann", game => {
    game.stage = richer
  })

  var at_last_fence = both_chosen()
  _ = at_last_fence.matches.update("CODE", game => { game.fence_count = 1 })
  (before, next) = each((at_last_fence, richer), (both_chosen(), Stage.finished))
  expect edit_breaks(rule, before, "ann", game => {
    game.play_fence(picks_of([0, 1]), now)
    game.stage = next
  })
}

test "the choices from an earlier turn never count again" {
  rule = "posted clover stays"
  expect edit_breaks(rule, both_chosen(), "ann", game => { game.turn -= 1 })
  expect edit_breaks(rule, both_chosen(), "ann", game => {
    game.play_fence(picks_of([0, 1]), now)
    game.turn = 0
  })
}

test "a match can't end before it has started" {
  alone = state_with(Match { ..sample_match(:gathering), flock: flock_of(1) })
  expect edit_breaks("a match ends", alone, "ann", game => { game.stage = :finished })
}

test "choices are set aside when a sheep leaves, and only then" {
  rule = "choices are set aside"
  var three = both_chosen()
  _ = three.matches.update("CODE", game => { game.flock = flock_of(3) })
  expect may_edit(three, "ann", game => game.send_home("cy"))
  expect edit_breaks(rule, three, "cy", game => game.flock.truncate(2))
  expect edit_breaks(rule, three, "ann", game => { game.turn += 1 })

  seal(edit three, "cy", 3)
  expect edit_breaks(rule, three, "cy", game => {
    game.play_fence(picks_of([0, 1, 3]), now)
    game.remove_sheep("cy", now)
  })
}

test "a sealed choice is from 0 to the size of its flock" {
  (before, (right, wrong)) = (state_at(at_fence), each((0, -1), (2, 3)))
  expect is_allowed(before, "bo", current => seal(edit current, "bo", right))
  expect breaks(
    "a sealed choice is from 0",
    before,
    "bo",
    current => seal(edit current, "bo", wrong),
  )
}

test "a farm sheep's choice is from 0 to the size of its flock too" {
  var before = state_at(at_fence)
  _ = before.matches.update("CODE", game => { game.flock[1].farm = :pip })
  seal(edit before, "ann", 1)
  (right, wrong) = each((0, -1), (2, 3))
  expect may_edit(before, "ann", game => play_with(edit game, [1, right]))
  expect edit_breaks("a played choice is from 0", before, "ann", game => play_with(edit game, [
    1,
    wrong,
  ]))
}

fn play_with(edit game: Match, choices: [Int]) {
  picks = List.filled_by(choices.size, i => Pick { sheep: game.flock[i], waits_for: choices[i] })
  game.play_fence(picks, now)
}

test "a sealed choice is filed under its owner" {
  expect breaks("under its owner", state_at(at_fence), "bo", current => {
    current.choices.put(("CODE", 0, "bo"), Private("ann", Choice { waits_for: 1 }))
  })
}

test "a match's choices are deleted with it" {
  var before = state_at(at_fence)
  _ = before.matches.update("CODE", game => { game.flock[1].farm = :pip })
  seal(edit before, "ann", 1)
  expect breaks("deleted with it", before, "ann", current => current.matches.remove("CODE"))
  expect is_allowed(before, "ann", current => {
    current.matches.remove("CODE")
    current.choices.remove(("CODE", 0, "ann"))
  })
}

// ## The clock

fn timed_match(stage: Stage) -> Match { Match { ..sample_match(stage), clock: :half_minute } }

fn set_standby(edit current: State, sheep_id: Str, standby: Standby) {
  current.standbys.put(("CODE", sheep_id), Private(sheep_id, standby))
}

// Ann's standby is Never, and Bo's is Lead.
fn timed_state(stage: Stage) -> State {
  var sample = state_with(timed_match(stage))
  set_standby(edit sample, "ann", :stay_put)
  set_standby(edit sample, "bo", :lead)
  sample
}

test "a match's clock never changes" {
  (rule, stage) = ("clock never changes", each(Stage.gathering, at_fence))
  other = each(none, some(FenceClock.one_day))
  expect edit_breaks(rule, timed_state(stage), "ann", game => { game.clock = other })
  expect edit_breaks(rule, state_at(stage), "ann", game => { game.clock = :one_day })
}

test "nobody is sent home from a timed match that has started" {
  (open, lobby) = (timed_state(at_fence), timed_state(:gathering))
  expect edit_breaks("from a timed match", open, "ann", game => game.send_home("bo"))
  expect may_edit(open, "bo", game => game.remove_sheep("bo", now))
  expect may_edit(lobby, "ann", game => game.remove_sheep("bo", now))
}

test "a standby is set by its owner until the match ends, and only goes when they do" {
  (rule, before) = ("a standby is set", timed_state(each(Stage.gathering, at_fence)))
  expect is_allowed(before, "bo", current => set_standby(edit current, "bo", :follow))
  expect breaks(rule, before, "ann", current => set_standby(edit current, "bo", :follow))
  expect breaks(rule, before, "cy", current => set_standby(edit current, "cy", :follow))
  expect breaks(rule, before, "bo", current => current.standbys.remove(("CODE", "bo")))
  for closed in [timed_state(:finished), state_at(at_fence)] {
    expect breaks(rule, closed, "bo", current => set_standby(edit current, "bo", :follow))
  }
}

test "every person in a timed match has a standby" {
  (rule, before) = ("has a standby", timed_state(:gathering))
  expect edit_breaks(rule, before, "cy", game => game.add_sheep("cy", "Cy"))
  expect may_edit(before, "ann", game => game.add_sheep("farm", "Pip", farm: :pip))
  expect breaks(rule, before, "bo", current => {
    current.standbys.put(("CODE", "bo"), Private("ann", Standby.lead))
  })
}

// Ann has chosen 1 if she `has_chosen`, and Bo hasn't chosen.
fn with_deadline(deadline: Moment?, has_chosen: Bool = true) -> State {
  var sample = timed_state(at_fence)
  _ = sample.matches.update("CODE", game => { game.deadline = deadline })
  if has_chosen { seal(edit sample, "ann", 1) }
  sample
}

fn play_dozing(edit game: Match, choices: [Int], dozers: [Str]) {
  picks = picks_of(choices).map(pick => Pick { ..pick, has_dozed: dozers.has(pick.sheep.id) })
  game.play_fence(picks, now)
}

test "a standby is only played for its owner, once their time has run out with no choice in" {
  expect may_edit(with_deadline(now), "", game => play_dozing(edit game, [1, 0], ["bo"]))
  (before, choices, dozers): (State, List<Int>, List<Str>) = each(
    (with_deadline(now + 1ms), [1, 0], ["bo"]),
    (with_deadline(none), [1, 0], ["bo"]),
    (with_deadline(now), [1, 2], ["bo"]),  // That's Ann's standby.
    (with_deadline(now), [1, 0], []),
    (with_deadline(now), [2, 0], ["ann", "bo"]),
    (with_deadline(now, has_chosen: false), [2, 0], ["ann", "bo"]),
  )
  expect edit_breaks(
    "a fence is played",
    before,
    "",
    game => play_dozing(edit game, choices, dozers),
  )
}

test "Same again is only played as its owner's last choice, or as Never if that can't be repeated" {
  // In the last two, a third sheep has left since.
  (earlier, right): (List<List<Int>>, Int) =
    each(([], 2), ([[0, 1]], 1), ([[1, 1], [1, 0]], 0), ([[0, 2, 1]], 2), ([[0, 3, 1]], 2))
  var before = with_deadline(now)
  set_standby(edit before, "bo", :same_again)
  _ = before.matches.update("CODE", game => {
    game.fence_count = 3
    game.played = earlier.map(choices => Fence { pasture, picks: picks_of(choices) })
  })

  expect may_edit(before, "", game => play_dozing(edit game, [1, right], ["bo"]))
  for wrong in 0..=3 {
    if wrong == right { continue }
    expect edit_breaks(
      "a fence is played",
      before,
      "",
      game => play_dozing(edit game, [1, wrong], ["bo"]),
    )
  }
}

test "a fence gets all its time, and no more" {
  (rule, running, wrong) =
    ("all its time", with_deadline(now + 5s), each(none, some(now), some(now + 40s)))
  expect edit_breaks(rule, running, "ann", game => { game.deadline = wrong })
  expect edit_breaks(rule, timed_state(:gathering), "ann", game => {
    game.open_fence(now)
    game.deadline = wrong
  })

  expect edit_breaks(rule, with_deadline(now), "", game => {
    play_dozing(edit game, [1, 0], ["bo"])
    game.deadline = wrong
  })

  expect edit_breaks(rule, state_at(at_fence), "ann", game => { game.deadline = now })
}

test "a flock only naps once time runs out with no choice in, and only a choice restarts the clock" {
  (rule, napping) = ("all its time", with_deadline(none, has_chosen: false))
  expect may_edit(with_deadline(now, has_chosen: false), "", game => { game.deadline = none })
  for awake in [with_deadline(now + 1ms, has_chosen: false), with_deadline(now)] {
    expect edit_breaks(rule, awake, "", game => { game.deadline = none })
  }

  expect edit_breaks(rule, napping, "bo", game => game.start_clock(now))
  expect is_allowed(napping, "bo", current => {
    seal(edit current, "bo", 1)
    _ = current.matches.update("CODE", game => game.start_clock(now))
  })
}

type Move = choose | take_back | change_standby | leave

fn make_move(edit current: State, move: Move) {
  match move {
    :choose => seal(edit current, "ann", 0)
    :take_back => current.choices.remove(("CODE", 0, "ann"))
    :change_standby => set_standby(edit current, "ann", :lead)
    :leave => {
      _ = current.matches.update("CODE", game => {
        game.host_id = "bo"
        game.remove_sheep("ann", now)
      })
    }
  }
}

test "all that can happen to a fence that's due is that it's played" {
  move = Move.all[each(0..Move.all.size)]
  expect is_allowed(with_deadline(now + 1ms), "ann", current => make_move(edit current, move))
  expect breaks("that's due", with_deadline(now), "ann", current => make_move(edit current, move))
}

test "a choice that wakes the flock can't make the others' standbys fall due" {
  expect breaks("a fence is played", with_deadline(now, has_chosen: false), "ann", current => {
    seal(edit current, "ann", 1)
    _ = current.matches.update("CODE", game => play_dozing(edit game, [1, 0], ["bo"]))
  })
}
