// What the server saves, and the rules that it follows. Rows are held in memory, and each change is
// synced to a log on disk before the reply is sent.
import server/members
import server/private_rows { Private }
import server/saved_state
import server/store
import ../share/limits { max_current_matches, max_daily_matches }
import ../share/standby { Standby }
import ./game { Match }
import ./match_rules
import ./roles { Role }
import ./valid_rows

// A form shows the message that follows each `where`.
pub type UserName = Text
  where not it.is_blank() and it.char_count() <= 100, "Enter a name of up to 100 characters."

pub data Choice { waits_for: Int }

// By the match's code, its turn and the sheep's id.
pub type Choices = store.Table<(Text, Int, Text), Private<Choice>>

// By the match's code and the person's id. A finished match keeps them, for its rematch.
pub type Standbys = store.Table<(Text, Text), Private<Standby>>

// The first three have each person's matches, by their id and then by a time.
pub data MatchIndexes {
  all: store.Index<(Text, Moment)>,      // by when it was hosted
  current: store.Index<(Text, Moment)>,  // by when it was hosted
  past: store.Index<(Text, Moment)>,     // by when it ended
  deadline: store.Due,
}

pub MatchIndexes is store.Indexes<Text, Match> {
  fn add_keys(edit self, _code: Text, game: Match) {
    @deadline.add(game.deadline)
    for sheep in game.contenders() {
      if not sheep.is_person() { continue }
      @all.add((sheep.id, game.created))
      if game.stage is :finished {
        @past.add((sheep.id, game.ended_at()))
      } else {
        @current.add((sheep.id, game.created))
      }
    }
  }
}

pub type State {
  // By user id. Show these to others, and not email addresses.
  pub names: store.Table<Text, UserName> = store.Table(),
  pub matches: store.Table<Text, Match, store.InMemory, MatchIndexes> = store.Table(),  // by code
  pub choices: Choices = store.Table(),
  pub standbys: Standbys = store.Table(),
}

pub State is store.Tables

pub fn State.current_match_count(self, user_id: Str) -> Int {
  @matches.all_by(it => it.current).under(user_id).count()
}

// How many of the person's matches, finished or not, were hosted in the 24 hours up to now.
pub fn State.daily_match_count(self, user_id: Str, now: Moment) -> Int {
  @matches.all_by(it => it.all).under(user_id).from((Text(user_id), now - 24h)).count()
}

pub const database = saved_state.Database<State>.new()

// Users sign in with an email address that they've shown is theirs. Their session is in a cookie.
pub const store_options: saved_state.Options = saved_state.Options {
  members: members.Options {
    token_transport: :cookie,
    names: :confirmed_emails,
    // So that an admin who leaves can be removed by another. Any admin can then demote or disable
    // the rest, as README.md warns.
    top_role: Role.admin.rank(),
  },
}

pub State is saved_state.Stored {
  keeps_members = true
  keeps_jobs = true
  staff_role = Role.staff.rank()  // The lowest rank for an export that takes `Staff`.

  // This runs after every change, whichever mutation, job or sign-up made it. If a rule is broken,
  // nothing is saved. state.tests breaks each one on purpose.
  fn rules(before: State, after: State, edit tx: saved_state.Tx) {
    // A new table won't compile until it's listed here. Give it a rule, or write `name: _`.
    State { names, matches, choices, standbys } = after

    only_own_name = names.all_changes(before.names, (member_id, _, _) => member_id == tx.user_id)
    tx.guard_rule(
      "only staff can set someone else's name",
      only_own_name or tx.role >= Role.staff.rank(),
    )

    begins_fresh = matches.all_changes(before.matches, (_, was, becomes) => {
      if was is none and becomes is some(game) {
        match_rules.is_fresh(game, tx.user_id)
      } else {
        true
      }
    })

    kept_begins_fresh =
      tx.keeps_rule("a new match has no person but its host, and hasn't started", begins_fresh)
    proved require kept_begins_fresh

    joins_freely = all_edits(
      before,
      after,
      (_, was, becomes) => match_rules.joins_freely(was, becomes, tx.user_id),
    )
    kept_joins_freely =
      tx.keeps_rule("people join a match by themselves, and before it starts", joins_freely)
    proved require kept_joins_freely

    // By those two rules, the caller is the only person whom a change can put in a match.
    enters_none = matches.all_changes(before.matches, (_, was, becomes) => {
      was?.has_contender(tx.user_id) == true or becomes?.has_contender(tx.user_id) != true
    })

    tx.guard_rule(
      "nobody enters more matches than one person may have",
      enters_none
        or (after.current_match_count(tx.user_id) <= max_current_matches
          and after.daily_match_count(tx.user_id, tx.now) <= max_daily_matches),
    )

    host_sets_up = all_edits(
      before,
      after,
      (_, was, becomes) => match_rules.host_sets_up(was, becomes, tx.user_id),
    )
    kept_host_sets_up =
      tx.keeps_rule("only the host sets the number of fences, and starts the match", host_sets_up)
    proved require kept_host_sets_up

    host_sends_home = all_edits(
      before,
      after,
      (_, was, becomes) => match_rules.host_sends_home(was, becomes, tx.user_id),
    )
    kept_host_sends_home = tx.keeps_rule(
      "only the host sends another sheep home, or hands the match over",
      host_sends_home,
    )
    proved require kept_host_sends_home

    waits_first = all_edits(before, after, (code, was, becomes) => {
      was.stage is :gathering or was.flock.all(sheep => {
        sheep.id == tx.user_id
          or becomes.has_sheep(sheep.id)
          or match_rules.is_overdue(sheep.id, code, was, before.choices, tx.now)
      })
    })

    kept_waits_first = tx.keeps_rule(
      "a sheep is only sent home from a fence once it has kept the flock waiting",
      waits_first,
    )
    proved require kept_waits_first

    sends_none_home = all_edits(
      before,
      after,
      (_, was, becomes) => match_rules.keeps_timed_flock(was, becomes, tx.user_id),
    )
    kept_sends_none_home =
      tx.keeps_rule("nobody is sent home from a timed match that has started", sends_none_home)
    proved require kept_sends_none_home

    keeps_standings = all_edits(
      before,
      after,
      (_, was, becomes) => match_rules.keeps_standings(was, becomes, tx.user_id),
    )
    kept_standings = tx.keeps_rule(
      "once a match has started, nobody takes another sheep out of its standings",
      keeps_standings,
    )
    proved require kept_standings

    marks_truly = all_edits(
      before,
      after,
      (_, was, becomes) => match_rules.marks_truly(was, becomes, tx.user_id),
    )
    kept_marks_truly =
      tx.keeps_rule("a sheep is only marked as sent home when that happens", marks_truly)
    proved require kept_marks_truly

    last_one_out = matches.all_changes(before.matches, (_, was, becomes) => {
      if was is some(game) and becomes is none {
        match_rules.may_delete(game, tx.user_id)
      } else {
        true
      }
    })

    kept_last_one_out =
      tx.keeps_rule("a match is only deleted by the last person in it", last_one_out)
    proved require kept_last_one_out

    chooses_in_turn = choices.all_changes(before.choices, ((code, turn, sheep_id), _, becomes) => {
      if becomes is none and not matches.has(code) { return true }  // They go with their match.
      sheep_id == tx.user_id
        and before.matches.get(code) is some(game)
        and match_rules.is_asked(game, turn, sheep_id)
    })

    kept_chooses_in_turn =
      tx.keeps_rule("a sheep chooses only for itself, and at the open fence", chooses_in_turn)
    proved require kept_chooses_in_turn

    picks_own_standby = standbys.all_changes(before.standbys, ((code, sheep_id), _, becomes) => {
      if becomes is none { return matches.get(code)?.has_sheep(sheep_id) != true }
      sheep_id == tx.user_id
        and matches.get(code) is some(game)
        and match_rules.needs_standby(game, sheep_id)
    })

    kept_picks_own_standby = tx.keeps_rule(
      "a standby is set by its owner until the match ends, and only goes when they do",
      picks_own_standby,
    )
    proved require kept_picks_own_standby

    plays_fair = all_edits(before, after, (code, was, becomes) => {
      match_rules.plays_fair(
        code,
        was,
        becomes,
        choices,
        before.standbys,
        is_due(before, code, tx.now),
      )
    })

    kept_plays_fair = tx.keeps_rule(
      "a fence is played with every sheep's own choice or due standby, and then never changes",
      plays_fair,
    )
    proved require kept_plays_fair

    keeps_course = all_edits(
      before,
      after,
      (_, was, becomes) => match_rules.keeps_course(was, becomes, tx.user_id),
    )
    kept_course =
      tx.keeps_rule("posted clover stays, and a match ends at its last fence", keeps_course)
    proved require kept_course

    asks_afresh =
      all_edits(before, after, (_, was, becomes) => match_rules.asks_afresh(was, becomes))
    kept_asks_afresh =
      tx.keeps_rule("choices are set aside when a sheep leaves, and only then", asks_afresh)
    proved require kept_asks_afresh

    keeps_time =
      all_edits(before, after, (_, was, becomes) => match_rules.keeps_time(was, becomes, tx.now))
    kept_time = tx.keeps_rule("a match's times are when those things happened", keeps_time)
    proved require kept_time

    keeps_clock = all_edits(before, after, (_, was, becomes) => becomes.clock == was.clock)
    kept_clock = tx.keeps_rule("a match's clock never changes", keeps_clock)
    proved require kept_clock

    keeps_deadline = all_edits(
      before,
      after,
      (code, was, becomes) => match_rules.keeps_deadline(
        code, was, becomes, before.choices, choices, tx.now,
      ),
    )
    kept_deadline = tx.keeps_rule("a fence gets all its time, and no more", keeps_deadline)
    proved require kept_deadline

    stands_as_due = matches.all_changes(before.matches, (code, was, becomes) => {
      not is_due(before, code, tx.now)
        or becomes?.played.size == was.map(game => game.played.size + 1)
    })
      and choices.all_changes(
        before.choices,
        ((code, _, _), _, _) => not is_due(before, code, tx.now),
      )
      and standbys.all_changes(
        before.standbys,
        ((code, _), _, _) => not is_due(before, code, tx.now),
      )
    kept_stands_as_due =
      tx.keeps_rule("all that can happen to a fence that's due is that it's played", stands_as_due)
    proved require kept_stands_as_due

    // No mutation can break an invariant, so they never refuse a player's move.
    if not tx.skips_proof {
      proved require if valid_rows.are_valid(before) { valid_rows.are_valid(after) }
      proved require if valid_rows.has_all_standbys(before) { valid_rows.has_all_standbys(after) }
    }
  }

  // This runs after every change too, and on all the saved rows when a new release starts.
  fn invariants(before: State, after: State, edit checks: saved_state.Checks) {
    sizes_fit = all_saved(before, after, (_, game) => valid_rows.has_playable_size(game))
    checks.guard_rule("a flock has at most 12 sheep, and at least 2 at a fence", sizes_fit)

    has_no_twins = all_saved(before, after, (_, game) => valid_rows.has_no_sheep_twice(game))
    checks.guard_rule("no sheep is in a flock twice", has_no_twins)

    has_hosts = all_saved(before, after, (_, game) => valid_rows.has_host(game))
    checks.guard_rule("the host is a person in the flock", has_hosts)

    counts_fit = all_saved(before, after, (_, game) => valid_rows.keeps_to_fence_count(game))
    checks.guard_rule("a match plays all its fences, and no more", counts_fit)

    picks_fit = all_saved(before, after, (_, game) => valid_rows.has_picks_in_range(game))
    checks.guard_rule("a played choice is from 0 to the size of its flock", picks_fit)

    are_in_place = all_sealed(
      before,
      after,
      (sealed, game, turn, sheep_id) => valid_rows.is_in_place(sealed, game, turn, sheep_id),
    )
    checks.guard_rule("a sealed choice is filed under its owner, at a turn so far", are_in_place)

    choices_fit = all_sealed(
      before,
      after,
      (sealed, game, turn, _) => valid_rows.is_in_range(sealed, game, turn),
    )
    checks.guard_rule("a sealed choice is from 0 to the size of its flock", choices_fit)

    none_left = after.matches.all_changes(before.matches, (code, _, row) => {
      row is not none or after.choices.count_under(code) == 0
    })

    checks.guard_rule("a match's choices are deleted with it", none_left)

    have_standbys =
      all_saved(before, after, (code, game) => valid_rows.has_standbys(code, game, after.standbys))
    keep_standbys = after.standbys.all_changes(before.standbys, ((code, _), _, _) => {
      if after.matches.get(code) is some(game) {
        valid_rows.has_standbys(code, game, after.standbys)
      } else {
        true
      }
    })

    checks.guard_rule(
      "every person in a timed match has a standby",
      have_standbys and keep_standbys,
    )

    // Those tests cover all that the proofs assume of the rows that a release starts with. The
    // prover needs them named here, and state.tests checks that each is guarded.
    all_hold = sizes_fit
      and has_no_twins
      and has_hosts
      and counts_fit
      and picks_fit
      and are_in_place
      and choices_fit
    proved require if valid_rows.are_valid(before) and checks.have_passed() and all_hold {
      valid_rows.are_valid(after)
    }

    proved require if valid_rows.has_all_standbys(before)
        and checks.have_passed()
        and have_standbys
        and keep_standbys {
      valid_rows.has_all_standbys(after)
    }
  }
}

fn is_due(db: State, code: Str, now: Moment) -> Bool {
  db.matches.get(code) is some(game) and match_rules.is_due(code, game, db.choices, now)
}

// Tests each match that was added or edited, given its code and what it becomes.
fn all_saved(before: State, after: State, rule: fn(Text, Match) -> Bool) -> Bool {
  after.matches.all_changes(before.matches, (code, _, row) => {
    if row is some(game) { rule(code, game) } else { true }
  })
}

// Tests each match that was edited, given its code, how it was and what it becomes.
fn all_edits(before: State, after: State, rule: fn(Text, Match, Match) -> Bool) -> Bool {
  after.matches.all_changes(before.matches, (code, old_row, new_row) => {
    if old_row is some(was) and new_row is some(becomes) { rule(code, was, becomes) } else { true }
  })
}

// Tests each choice that was made or changed, given its match, its turn and its sheep's id.
fn all_sealed(
  before: State,
  after: State,
  rule: fn(Private<Choice>, Match, Int, Text) -> Bool,
) -> Bool {
  after.choices.all_changes(before.choices, ((code, turn, sheep_id), _, row) => {
    sealed = row else return true
    after.matches.get(code) is some(game) and rule(sealed, game, turn, sheep_id)
  })
}
