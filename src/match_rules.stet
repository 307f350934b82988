// How a match may change. `State.rules` asks these of every match that a change edits, so they hold
// whatever the mutations do. Each compares the match as it `was` with what it `becomes`.
//
// This file checks the mutations, so it states its own times and tests, and doesn't borrow theirs.
// Don't merge the copies, or one slip would change both the code and its check.
import server/private_rows
import ../share/fence { Fence, Pick }
import ../share/fence_clock { FenceClock }
import ../share/limits { min_sheep }
import ./game { Match }
import ./state { Choices, Standbys }

// ## Gathering

// A new match has no person in it but its host, who made it.
pub fn is_fresh(game: Match, user_id: Str) -> Bool {
  game.host_id == user_id
    and game.stage is :gathering
    and game.played.is_empty()
    and game.sent_home.is_empty()
    and game.deadline is none
    and has_no_other_person(game, user_id)
}

fn has_no_other_person(game: Match, user_id: Str) -> Bool {
  game.flock.all(sheep => sheep.id == user_id or not sheep.is_person())
}

pub fn joins_freely(was: Match, becomes: Match, user_id: Str) -> Bool {
  becomes.flock.all(sheep => {
    may_add = if sheep.is_person() { user_id == sheep.id } else { user_id == was.host_id }
    was.flock.has(sheep) or (was.stage is :gathering and may_add)
  })
}

pub fn host_sets_up(was: Match, becomes: Match, user_id: Str) -> Bool {
  is_unchanged = becomes.fence_count == was.fence_count
    and (becomes.stage is :gathering) == (was.stage is :gathering)
  is_unchanged or (user_id == was.host_id and was.stage is :gathering)
}

// ## Leaving

pub fn host_sends_home(was: Match, becomes: Match, user_id: Str) -> Bool {
  user_id == was.host_id
    or (becomes.host_id == was.host_id
      and was.flock.all(it => it.id == user_id or becomes.has_sheep(it.id)))
}

pub fn waits_first(
  code: Str,
  was: Match,
  becomes: Match,
  choices: Choices,
  user_id: Str,
  now: Moment,
) -> Bool {
  was.stage is :gathering or was.flock.all(sheep => {
    sheep.id == user_id
      or becomes.has_sheep(sheep.id)
      or is_overdue(sheep.id, code, was, choices, now)
  })
}

// Whether this sheep is a person who still has no choice in, two minutes after it was asked.
// It checks `Match.is_out_of_patience`, so it doesn't call that.
fn is_overdue(sheep_id: Str, code: Str, game: Match, choices: Choices, now: Moment) -> Bool {
  game.flock.any(sheep => sheep.id == sheep_id and sheep.is_person())
    and not choices.has((code, game.turn, sheep_id))
    and now - game.asked_at() >= 2m
}

pub fn keeps_timed_flock(was: Match, becomes: Match, user_id: Str) -> Bool {
  was.clock is none
    or was.stage is :gathering
    or was.flock.all(sheep => sheep.id == user_id or becomes.has_sheep(sheep.id))
}

// Points come from the played fences, which never change, so a sheep that keeps its line keeps
// them.
pub fn keeps_standings(was: Match, becomes: Match, user_id: Str) -> Bool {
  was.stage is :gathering
    or was.contenders().all(sheep => sheep.id == user_id or becomes.has_contender(sheep.id))
}

// A new mark is for a sheep that someone else has just taken out of the flock, at the open fence.
pub fn marks_truly(was: Match, becomes: Match, user_id: Str) -> Bool {
  becomes.sent_home.all(gone => {
    was.sent_home.has(gone)
      or (was.stage is :choosing(_)
        and gone.fence_number == was.played.size + 1
        and gone.sheep.id != user_id
        and was.flock.has(gone.sheep)
        and not becomes.has_sheep(gone.sheep.id))
  })
}

pub fn may_delete(game: Match, user_id: Str) -> Bool {
  game.stage is not :finished
    and has_no_other_person(game, user_id)
    and (game.stage is :gathering or game.sent_home.is_empty())
}

// ## Choices

// Whether the match is asking this sheep for a choice at this turn.
pub fn is_asked(game: Match, turn: Int, sheep_id: Str) -> Bool {
  game.stage is :choosing(_) and game.turn == turn and game.has_sheep(sheep_id)
}

pub fn needs_standby(game: Match, sheep_id: Str) -> Bool {
  game.clock is not none and game.stage is not :finished and game.has_sheep(sheep_id)
}

// All that can happen to the played fences is that the open one is added to them.
pub fn plays_fair(
  code: Str,
  was: Match,
  becomes: Match,
  choices: Choices,
  standbys: Standbys,
  was_due: Bool,
) -> Bool {
  count = was.played.size
  becomes.played == was.played
    or (becomes.played.size == count + 1
      and becomes.played[..count] == was.played
      and is_as_chosen(becomes.played[count], code, was, choices, standbys, was_due))
}

// Whether this is the match's open fence, with a pick for each of its sheep.
fn is_as_chosen(
  played: Fence,
  code: Str,
  game: Match,
  choices: Choices,
  standbys: Standbys,
  was_due: Bool,
) -> Bool {
  game.stage == :choosing(played.pasture)
    and played.picks.map(pick => pick.sheep) == game.flock
    and played.picks.all(pick => is_own_pick(pick, code, game, choices, standbys, was_due))
}

// A standby is only played for a person with no choice in, at a fence that was due before the
// change. Otherwise the choice that wakes a flock could play everyone else's.
pub fn is_own_pick(
  pick: Pick,
  code: Str,
  game: Match,
  choices: Choices,
  standbys: Standbys,
  was_due: Bool,
) -> Bool {
  if not pick.has_dozed { return is_own_choice(pick, code, game.turn, choices) }
  pick.sheep.is_person()
    and not choices.has((code, game.turn, pick.sheep.id))
    and was_due
    and is_own_standby(pick, code, game, standbys)
}

fn is_own_standby(pick: Pick, code: Str, game: Match, standbys: Standbys) -> Bool {
  sealed = standbys.get((code, pick.sheep.id)) else return false
  match sealed.read(private_rows.read_as(sealed.owner)) {
    some(:lead) => pick.waits_for == 0
    some(:follow) => pick.waits_for == 1
    some(:stay_put) => pick.waits_for == game.flock.size
    some(:same_again) => is_repeat(pick, game)
    none => false
  }
}

// Whether this is the sheep's own choice at this match's last fence. It has to be Never if there's
// no such choice, or too few sheep are left for it. It checks `Standby.waits_for` and
// `Match.last_choice`, so it doesn't call them.
fn is_repeat(pick: Pick, game: Match) -> Bool {
  if game.played.last() is some(last)
      and last.picks.first_where(it => it.sheep.id == pick.sheep.id) is some(own)
      and own.waits_for < game.flock.size {
    pick.waits_for == own.waits_for
  } else {
    pick.waits_for == game.flock.size
  }
}

// A farm sheep chooses as the fence is played, so it has no sealed choice to compare.
fn is_own_choice(pick: Pick, code: Str, turn: Int, choices: Choices) -> Bool {
  if not pick.sheep.is_person() { return true }
  sealed = choices.get((code, turn, pick.sheep.id)) else return false
  sealed.read(private_rows.read_as(sealed.owner))?.waits_for == pick.waits_for
}

pub fn keeps_course(was: Match, becomes: Match, user_id: Str) -> Bool {
  // Going back a turn would bring back the choices that were made at it.
  if becomes.turn < was.turn { return false }

  if was.stage is :gathering { return becomes.stage is not :finished }
  if was.stage is :finished {
    return becomes.stage is :finished
      and becomes.flock == was.flock
      and becomes.sent_home == was.sent_home
  }

  if becomes.played.size == was.played.size {
    is_last_out = has_no_other_person(was, user_id) and not becomes.sent_home.is_empty()
    ends_early = becomes.stage is :finished and (becomes.flock.size < min_sheep or is_last_out)
    return becomes.stage == was.stage or ends_early
  }

  // The next fence needs a new turn, or the choices that were just revealed would count again.
  if becomes.played.size < becomes.fence_count {
    becomes.stage is :choosing(_) and becomes.turn > was.turn
  } else {
    becomes.stage is :finished
  }
}

// The choices at an open fence were made for one flock. They're set aside if that changes, and
// otherwise they stand until the fence is played.
pub fn asks_afresh(was: Match, becomes: Match) -> Bool {
  if was.stage is not :choosing(_) { return true }
  is_played = becomes.played.size != was.played.size
  if becomes.flock == was.flock {
    is_played or becomes.turn == was.turn
  } else {
    not is_played and becomes.turn > was.turn
  }
}

// ## The clock

pub fn keeps_time(was: Match, becomes: Match, now: Moment) -> Bool {
  ends = was.stage is not :finished and becomes.stage is :finished
  becomes.created == was.created
    and becomes.asked_at() == (if becomes.turn > was.turn { now } else { was.asked_at() })
    and becomes.ended_at() == (if ends { now } else { was.ended_at() })
}

// This checks `Match.is_time_up`, so it doesn't call that.
pub fn is_time_up(game: Match, now: Moment) -> Bool {
  game.stage is :choosing(_)
    and game.clock is not none
    and game.deadline is some(deadline)
    and now >= deadline
}

// Whether the open fence has to be played as it stands. It checks `access.is_due`.
pub fn is_due(code: Str, game: Match, choices: Choices, now: Moment) -> Bool {
  is_time_up(game, now) and has_choice_in(code, game, choices)
}

// Whether the clock has run out with no choice in. `Match.is_napping` is only true once that has
// been saved, a moment afterward.
pub fn is_napping_or_about_to(code: Str, game: Match, choices: Choices, now: Moment) -> Bool {
  game.stage is :choosing(_)
    and game.clock is not none
    and (game.deadline is none
      or (is_time_up(game, now) and not has_choice_in(code, game, choices)))
}

// Only people seal choices, so farm sheep don't keep a flock awake.
fn has_choice_in(code: Str, game: Match, choices: Choices) -> Bool {
  game.flock.any(sheep => choices.has((code, game.turn, sheep.id)))
}

// These check `FenceClock.time`, as the 20s below checks `time_to_watch`, so they're written out.
pub table time_allowed(clock: FenceClock) -> Duration {
  :half_minute => 30s
  :two_minutes => 120s
  :one_day     => 86_400s
}

// A new turn always has a new deadline, so an old one can't play it. Within a turn, a deadline only
// changes as the flock begins a nap or is woken by a choice.
pub fn keeps_deadline(
  code: Str,
  was: Match,
  becomes: Match,
  old_choices: Choices,
  new_choices: Choices,
  now: Moment,
) -> Bool {
  if becomes.turn == was.turn and becomes.stage == was.stage and becomes.deadline == was.deadline {
    return true
  }

  (:choosing(_), some(clock)) = (becomes.stage, becomes.clock) else return becomes.deadline is none
  if becomes.played.size > was.played.size {
    return becomes.deadline == now + (time_allowed(clock) + 20s)
  }

  if becomes.turn > was.turn { return becomes.deadline == now + time_allowed(clock) }
  is_napping_or_about_to(code, was, old_choices, now)
    and becomes.deadline
      == (if has_choice_in(code, becomes, new_choices) {
        some(now + time_allowed(clock))
      } else {
        none
      })
}
