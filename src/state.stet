// What the server saves, and the rules that it follows. Rows are held in memory, and each change is
// synced to a log on disk before the reply is sent.
import server/members
import server/private_rows { Private }
import server/saved_state
import server/store
import ../share/limits { max_current_matches, max_daily_matches }
import ../share/standby { Standby }
import ./game { Match }
import ./match_rules
import ./roles { Role }
import ./valid_rows

// A form shows the message that follows each `where`.
pub type UserName = Text
  where not it.is_blank() and it.char_count() <= 100, "Enter a name of up to 100 characters."

pub data Choice { waits_for: Int }

// By the match's code, its turn and the sheep's id.
pub type Choices = store.Table<(Text, Int, Text), Private<Choice>>

// By the match's code and the person's id. A finished match keeps them, for its rematch.
pub type Standbys = store.Table<(Text, Text), Private<Standby>>

// The first three have each person's matches, by their id and then by a time.
pub data MatchIndexes {
  all: store.Index<(Text, Moment)>,      // by when it was hosted
  current: store.Index<(Text, Moment)>,  // by when it was hosted
  past: store.Index<(Text, Moment)>,     // by when it ended
  deadline: store.Due,
}

pub MatchIndexes is store.Indexes<Text, Match> {
  fn add_keys(edit self, _code: Text, game: Match) {
    @deadline.add(game.deadline)
    for sheep in game.contenders() {
      if not sheep.is_person() { continue }
      @all.add((sheep.id, game.created))
      if game.stage is :finished {
        @past.add((sheep.id, game.ended_at()))
      } else {
        @current.add((sheep.id, game.created))
      }
    }
  }
}

pub type State {
  // By user id. Show these to others, and not email addresses.
  pub names: store.Table<Text, UserName> = store.Table(),
  pub matches: store.Table<Text, Match, store.InMemory, MatchIndexes> = store.Table(),  // by code
  pub choices: Choices = store.Table(),
  pub standbys: Standbys = store.Table(),
}

pub State is store.Tables

pub fn State.current_match_count(self, user_id: Str) -> Int {
  @matches.all_by(it => it.current).under(user_id).count()
}

// How many of the person's matches, finished or not, were hosted in the 24 hours up to now.
pub fn State.daily_match_count(self, user_id: Str, now: Moment) -> Int {
  @matches.all_by(it => it.all).under(user_id).from((Text(user_id), now - 24h)).count()
}

pub const database = saved_state.Database<State>.new()

// Users sign in with an email address that they've shown is theirs. Their session is in a cookie.
pub const store_options: saved_state.Options = saved_state.Options {
  members: members.Options {
    token_transport: :cookie,
    names: :confirmed_emails,
    // So that an admin who leaves can be removed by another. Any admin can then demote or disable
    // the rest, as README.md warns.
    top_role: Role.admin.rank(),
  },
}

pub State is saved_state.Stored {
  keeps_members = true
  keeps_jobs = true
  staff_role = Role.staff.rank()  // The lowest rank for an export that takes `Staff`.

  // This runs after every change, whichever mutation, job or sign-up made it. If a rule is broken,
  // nothing is saved. state.tests breaks each one on purpose.
  fn rules(before: State, after: State, edit tx: saved_state.Tx) {
    // A new table won't compile until it's listed here. Give it a rule below.
    State { names: _, matches: _, choices: _, standbys: _ } = after

    rules_on_names(before, after, edit tx)
    rules_on_gathering(before, after, edit tx)
    rules_on_leaving(before, after, edit tx)
    rules_on_choices(before, after, edit tx)
    rules_on_the_clock(before, after, edit tx)

    // No mutation can break an invariant, so they never refuse a player's move.
    if not tx.skips_proof {
      proved require if valid_rows.are_valid(before) { valid_rows.are_valid(after) }
      proved require if valid_rows.has_all_standbys(before) { valid_rows.has_all_standbys(after) }
    }
  }

  // This runs after every change too, and on all the saved rows when a new release starts.
  fn invariants(before: State, after: State, edit checks: saved_state.Checks) {
    sizes_fit = all_saved(before, after, (_, game) => valid_rows.has_playable_size(game))
    checks.guard_rule("a flock has at most 12 sheep, and at least 2 at a fence", sizes_fit)

    has_no_twins = all_saved(before, after, (_, game) => valid_rows.has_no_sheep_twice(game))
    checks.guard_rule("no sheep is in a flock twice", has_no_twins)

    has_hosts = all_saved(before, after, (_, game) => valid_rows.has_host(game))
    checks.guard_rule("the host is a person in the flock", has_hosts)

    counts_fit = all_saved(before, after, (_, game) => valid_rows.keeps_to_fence_count(game))
    checks.guard_rule("a match plays all its fences, and no more", counts_fit)

    picks_fit = all_saved(before, after, (_, game) => valid_rows.has_picks_in_range(game))
    checks.guard_rule("a played choice is from 0 to the size of its flock", picks_fit)

    are_in_place = all_sealed(
      before,
      after,
      (sealed, game, turn, sheep_id) => valid_rows.is_in_place(sealed, game, turn, sheep_id),
    )
    checks.guard_rule("a sealed choice is filed under its owner, at a turn so far", are_in_place)

    choices_fit = all_sealed(
      before,
      after,
      (sealed, game, turn, _) => valid_rows.is_in_range(sealed, game, turn),
    )
    checks.guard_rule("a sealed choice is from 0 to the size of its flock", choices_fit)

    none_left = after.matches.all_changes(before.matches, (code, _, row) => {
      row is not none or after.choices.count_under(code) == 0
    })

    checks.guard_rule("a match's choices are deleted with it", none_left)

    have_standbys =
      all_saved(before, after, (code, game) => valid_rows.has_standbys(code, game, after.standbys))
    keep_standbys = after.standbys.all_changes(before.standbys, ((code, _), _, _) => {
      if after.matches.get(code) is some(game) {
        valid_rows.has_standbys(code, game, after.standbys)
      } else {
        true
      }
    })

    checks.guard_rule(
      "every person in a timed match has a standby",
      have_standbys and keep_standbys,
    )

    // Those tests cover all that the proofs assume of the rows that a release starts with. The
    // prover needs them named here, and state.tests checks that each is guarded.
    all_hold = sizes_fit
      and has_no_twins
      and has_hosts
      and counts_fit
      and picks_fit
      and are_in_place
      and choices_fit
    proved require if valid_rows.are_valid(before) and checks.have_passed() and all_hold {
      valid_rows.are_valid(after)
    }

    proved require if valid_rows.has_all_standbys(before)
        and checks.have_passed()
        and have_standbys
        and keep_standbys {
      valid_rows.has_all_standbys(after)
    }
  }
}

// ## The rules
// `keeps_rule` tests a rule at every save, and `proved require` has `stet prove` show that no
// change can break it. A rule has the name of the function that tests it, if it has one.

fn rules_on_names(before: State, after: State, edit tx: saved_state.Tx) {
  (user_id, is_staff) = (tx.user_id, tx.role >= Role.staff.rank())

  sets_own_name = tx.keeps_rule(
    "only staff can set someone else's name",
    after.names.all_changes(before.names, (member_id, _, _) => member_id == user_id) or is_staff,
  )
  proved require sets_own_name
}

fn rules_on_gathering(before: State, after: State, edit tx: saved_state.Tx) {
  (user_id, now) = (tx.user_id, tx.now)

  is_fresh = tx.keeps_rule(
    "a new match has no person but its host, and hasn't started",
    all_added(before, after, game => match_rules.is_fresh(game, user_id)),
  )
  proved require is_fresh

  joins_freely = tx.keeps_rule(
    "people join a match by themselves, and before it starts",
    all_edits(before, after, (_, was, becomes) => match_rules.joins_freely(was, becomes, user_id)),
  )
  proved require joins_freely

  // This one is only guarded. It counts rows by an index whose keys are added in a loop, which the
  // prover can't follow.
  tx.guard_rule(
    "nobody enters more matches than one person may have",
    keeps_to_match_limits(before, after, user_id, now),
  )

  host_sets_up = tx.keeps_rule(
    "only the host sets the number of fences, and starts the match",
    all_edits(before, after, (_, was, becomes) => match_rules.host_sets_up(was, becomes, user_id)),
  )
  proved require host_sets_up
}

fn rules_on_leaving(before: State, after: State, edit tx: saved_state.Tx) {
  (user_id, now) = (tx.user_id, tx.now)

  host_sends_home = tx.keeps_rule(
    "only the host sends another sheep home, or hands the match over",
    all_edits(before, after, (_, was, becomes) => {
      match_rules.host_sends_home(was, becomes, user_id)
    }),
  )
  proved require host_sends_home

  waits_first = tx.keeps_rule(
    "a sheep is only sent home from a fence once it has kept the flock waiting",
    all_edits(before, after, (code, was, becomes) => {
      match_rules.waits_first(code, was, becomes, before.choices, user_id, now)
    }),
  )
  proved require waits_first

  keeps_timed_flock = tx.keeps_rule(
    "nobody is sent home from a timed match that has started",
    all_edits(before, after, (_, was, becomes) => {
      match_rules.keeps_timed_flock(was, becomes, user_id)
    }),
  )
  proved require keeps_timed_flock

  keeps_standings = tx.keeps_rule(
    "once a match has started, nobody takes another sheep out of its standings",
    all_edits(before, after, (_, was, becomes) => {
      match_rules.keeps_standings(was, becomes, user_id)
    }),
  )
  proved require keeps_standings

  marks_truly = tx.keeps_rule(
    "a sheep is only marked as sent home when that happens",
    all_edits(before, after, (_, was, becomes) => match_rules.marks_truly(was, becomes, user_id)),
  )
  proved require marks_truly

  may_delete = tx.keeps_rule(
    "a match is only deleted by the last person in it",
    all_deleted(before, after, game => match_rules.may_delete(game, user_id)),
  )
  proved require may_delete
}

fn rules_on_choices(before: State, after: State, edit tx: saved_state.Tx) {
  (user_id, now) = (tx.user_id, tx.now)

  chooses_in_turn = tx.keeps_rule(
    "a sheep chooses only for itself, and at the open fence",
    after.choices.all_changes(before.choices, ((code, turn, sheep_id), _, row) => {
      if row is none and not after.matches.has(code) { return true }  // They go with their match.
      sheep_id == user_id
        and before.matches.get(code) is some(game)
        and match_rules.is_asked(game, turn, sheep_id)
    }),
  )
  proved require chooses_in_turn

  picks_own_standby = tx.keeps_rule(
    "a standby is set by its owner until the match ends, and only goes when they do",
    after.standbys.all_changes(before.standbys, ((code, sheep_id), _, row) => {
      if row is none { return after.matches.get(code)?.has_sheep(sheep_id) != true }
      sheep_id == user_id
        and after.matches.get(code) is some(game)
        and match_rules.needs_standby(game, sheep_id)
    }),
  )
  proved require picks_own_standby

  plays_fair = tx.keeps_rule(
    "a fence is played with every sheep's own choice or due standby, and then never changes",
    all_edits(before, after, (code, was, becomes) => {
      was_due = is_due(before, code, now)
      match_rules.plays_fair(code, was, becomes, after.choices, before.standbys, was_due)
    }),
  )
  proved require plays_fair

  keeps_course = tx.keeps_rule(
    "posted clover stays, and a match ends at its last fence",
    all_edits(before, after, (_, was, becomes) => match_rules.keeps_course(was, becomes, user_id)),
  )
  proved require keeps_course

  asks_afresh = tx.keeps_rule(
    "choices are set aside when a sheep leaves, and only then",
    all_edits(before, after, (_, was, becomes) => match_rules.asks_afresh(was, becomes)),
  )
  proved require asks_afresh
}

fn rules_on_the_clock(before: State, after: State, edit tx: saved_state.Tx) {
  now = tx.now

  keeps_time = tx.keeps_rule(
    "a match's times are when those things happened",
    all_edits(before, after, (_, was, becomes) => match_rules.keeps_time(was, becomes, now)),
  )
  proved require keeps_time

  keeps_clock = tx.keeps_rule(
    "a match's clock never changes",
    all_edits(before, after, (_, was, becomes) => becomes.clock == was.clock),
  )
  proved require keeps_clock

  keeps_deadline = tx.keeps_rule(
    "a fence gets all its time, and no more",
    all_edits(before, after, (code, was, becomes) => {
      match_rules.keeps_deadline(code, was, becomes, before.choices, after.choices, now)
    }),
  )
  proved require keeps_deadline

  stands_as_due = tx.keeps_rule(
    "all that can happen to a fence that's due is that it's played",
    after.matches.all_changes(before.matches, (code, was, becomes) => {
      not is_due(before, code, now) or becomes?.played.size == was.map(game => game.played.size + 1)
    })
      and after.choices.all_changes(
        before.choices,
        ((code, _, _), _, _) => not is_due(before, code, now),
      )
      and after.standbys.all_changes(
        before.standbys,
        ((code, _), _, _) => not is_due(before, code, now),
      ),
  )
  proved require stands_as_due
}

// By `is_fresh` and `joins_freely`, the caller is the only person whom a change can put in a match.
fn keeps_to_match_limits(before: State, after: State, user_id: Str, now: Moment) -> Bool {
  enters_none = after.matches.all_changes(before.matches, (_, was, becomes) => {
    was?.has_contender(user_id) == true or becomes?.has_contender(user_id) != true
  })

  enters_none
    or (after.current_match_count(user_id) <= max_current_matches
      and after.daily_match_count(user_id, now) <= max_daily_matches)
}

fn is_due(db: State, code: Str, now: Moment) -> Bool {
  db.matches.get(code) is some(game) and match_rules.is_due(code, game, db.choices, now)
}

// ## The rows that a change touched

fn all_added(before: State, after: State, rule: fn(Match) -> Bool) -> Bool {
  after.matches.all_changes(before.matches, (_, old_row, new_row) => {
    if old_row is none and new_row is some(game) { rule(game) } else { true }
  })
}

fn all_deleted(before: State, after: State, rule: fn(Match) -> Bool) -> Bool {
  after.matches.all_changes(before.matches, (_, old_row, new_row) => {
    if old_row is some(game) and new_row is none { rule(game) } else { true }
  })
}

// Tests each match that was added or edited, given its code and what it becomes.
fn all_saved(before: State, after: State, rule: fn(Text, Match) -> Bool) -> Bool {
  after.matches.all_changes(before.matches, (code, _, row) => {
    if row is some(game) { rule(code, game) } else { true }
  })
}

// Tests each match that was edited, given its code, how it was and what it becomes.
fn all_edits(before: State, after: State, rule: fn(Text, Match, Match) -> Bool) -> Bool {
  after.matches.all_changes(before.matches, (code, old_row, new_row) => {
    if old_row is some(was) and new_row is some(becomes) { rule(code, was, becomes) } else { true }
  })
}

// Tests each choice that was made or changed, given its match, its turn and its sheep's id.
fn all_sealed(
  before: State,
  after: State,
  rule: fn(Private<Choice>, Match, Int, Text) -> Bool,
) -> Bool {
  after.choices.all_changes(before.choices, ((code, turn, sheep_id), _, row) => {
    sealed = row else return true
    after.matches.get(code) is some(game) and rule(sealed, game, turn, sheep_id)
  })
}
