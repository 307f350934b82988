// Who may see and do what. Queries and mutations get their rows from these functions, and don't
// test the user themselves.
import calls
import server/backend { User }
import server/private_rows
import ../share/fence { Pick }
import ../share/sheep { Sheep }
import ../share/standby { Standby }
import ./farm
import ./game { Match }
import ./match_rules
import ./state { State }

// The user's unfinished matches with their codes, newest first.
pub fn current_matches(db: State, user: User) -> List<(Text, Match)> {
  db.matches.all_by(it => it.current).under(user.id).reversed().to_list()
}

// The same for the ones that are over, starting with the last to end.
pub fn past_matches(db: State, user: User, limit: Size) -> List<(Text, Match)> {
  db.matches.all_by(it => it.past).under(user.id).reversed().limit(limit).to_list()
}

// A match that the user is in, or was sent home from. A stranger can't tell it from one that
// doesn't exist.
pub fn own_match(db: State, user: User, code: Str) -> Match {
  claim succeeds == (db.matches.row(code) is some(saved) and saved.has_contender(user.id))
  claim if succeeds {
    result.has_contender(user.id) and db.matches.row(code) == result
  }

  if db.matches.get(code) is some(game) and game.has_contender(user.id) { return game }
  fail calls.not_found("You aren't in this match.")
}

// This is asked of a match that the user can see.
pub fn is_sent_home(user: User, game: Match) -> Bool { not game.has_sheep(user.id) }

// A match in which the user may choose.
pub fn playing_match(db: State, user: User, code: Str) -> Match {
  game = own_match(db, user, code)
  if is_sent_home(user, game) {
    fail calls.forbidden("You were sent home, so you can only watch.")
  }

  game
}

pub fn is_host(user: User, game: Match) -> Bool { game.host_id == user.id }

pub fn hosted_match(db: State, user: User, code: Str) -> Match {
  game = own_match(db, user, code)
  if not is_host(user, game) { fail calls.forbidden("Only the host can do that.") }
  game
}

// Whoever has a match's code is invited to it. Show them no more of it than the invitation.
pub fn invited_match(db: State, _user: User, code: Str) -> Match {
  db.matches.get(code) else fail calls.not_found("No match has that code.")
}

// A finished match's sheep are all invited to its rematch, while that's still gathering.
pub fn open_rematch(db: State, game: Match) -> (Text, Match)? {
  code = try game.rematch
  next = try db.matches.get(code)
  if next.stage is :gathering { some((code, next)) } else { none }
}

// ## Standbys
// Only `own_standby` and `reveal_choices` look inside a standby, as main.stet claims.

// Only claims can ask this.
pub spec fn sealed_standby(db: State, code: Str, sheep_id: Str) -> Standby? {
  sealed = try db.standbys.row((code, sheep_id))
  sealed.read(private_rows.read_as(sealed.owner))
}

pub fn own_standby(db: State, user: User, code: Str) -> Standby? {
  // It's the user's own, and it's shown whenever they have one.
  claim (result is not none) == (db.standbys.row((code, user.id))?.owner == user.id)
  claim if result is not none { result == sealed_standby(db, code, user.id) }

  sealed = try db.standbys.get((code, user.id))
  sealed.read(private_rows.read_as(user.id))
}

// ## Choices
// Only `own_choice` and `reveal_choices` look inside a choice, as main.stet claims.

// What a sheep has sealed. Only claims can ask this.
pub spec fn sealed_choice(db: State, code: Str, turn: Int, sheep_id: Str) -> Int? {
  sealed = try db.choices.row((code, turn, sheep_id))
  sealed.read(private_rows.read_as(sealed.owner))?.waits_for
}

// Everyone in a match may know who has chosen.
pub fn has_chosen(db: State, code: Str, game: Match, sheep_id: Str) -> Bool {
  db.choices.has((code, game.turn, sheep_id))
}

pub fn own_choice(db: State, user: User, code: Str, game: Match) -> Int? {
  // It's the user's own, and it's shown whenever they have one.
  claim (result is not none) == (db.choices.row((code, game.turn, user.id))?.owner == user.id)
  claim if result is not none { result == sealed_choice(db, code, game.turn, user.id) }

  sealed = try db.choices.get((code, game.turn, user.id))
  sealed.read(private_rows.read_as(user.id))?.waits_for
}

// Farm sheep never keep anyone waiting.
pub fn undecided(db: State, code: Str, game: Match) -> List<Sheep> {
  claim result == game.flock.filter(
    sheep => sheep.farm is none and db.choices.row((code, game.turn, sheep.id)) is none
  )

  game.flock.filter(sheep => sheep.is_person() and not has_chosen(db, code, game, sheep.id))
}

// Whether time has run out with a choice in, so that the fence has to be played as it stands. The
// copy in match_rules.stet checks this one, so keep them apart.
pub fn is_due(db: State, code: Str, game: Match, now: Moment) -> Bool {
  claim result == match_rules.is_due(code, game, db.choices, now)

  game.is_time_up(now) and game.flock.any(sheep => has_chosen(db, code, game, sheep.id))
}

// Returns the flock's choices at the open fence, or none until every sheep has made one, there or
// by a standby that has fallen due. It looks the match up itself, so a caller can't open them by
// passing a smaller flock or an earlier turn.
pub fn reveal_choices(db: State, code: Str, now: Moment) -> List<Pick>? {
  spec was_due =
    db.matches.row(code) is some(open) and match_rules.is_due(code, open, db.choices, now)
  claim (result is not none)
    == (db.matches.row(code) is some(saved)
      and saved.stage is :choosing(_)
      and every sheep in saved.flock {
        if sheep.farm is none {
          db.choices.row((code, saved.turn, sheep.id)) is not none
            or (was_due and db.standbys.row((code, sheep.id)) is not none)
        }
      })

  // There's a pick for each sheep, and a person's is the one that they sealed, or else their
  // standby.
  claim if result is some(revealed) and db.matches.row(code) is some(saved) {
    revealed.map(pick => pick.sheep) == saved.flock
      and revealed.all(
        pick => match_rules.is_own_pick(pick, code, saved, db.choices, db.standbys, was_due)
      )
  }

  // A farm sheep only makes a choice that a person could.
  claim if result is some(revealed)
      and db.matches.row(code) is some(saved)
      and saved.flock.size >= 2 {
    revealed.all(pick => pick.sheep.is_person() or 0 <= pick.waits_for <= saved.flock.size)
  }

  // It's told just the clover and the size of the flock, and its pick is the answer that it gave.
  claim before farm.choose(_, clover, flock_size) {
    db.matches.row(code) is some(saved)
      and saved.stage == :choosing(clover)
      and flock_size == saved.flock.size
  }

  claim if result is some(revealed) {
    every pick in revealed {
      pick.sheep.farm is none or any farm.choose(chooser, _, _) returned answer {
        pick.sheep.farm == chooser and pick.waits_for == answer
      }
    }
  }

  game = try db.matches.get(code)
  :choosing(pasture) = game.stage else return none
  plays_standbys = is_due(db, code, game, now)
  var picks = List<Pick>()
  for sheep in game.flock {
    has_dozed = plays_standbys and sheep.is_person() and not has_chosen(db, code, game, sheep.id)
    waits_for = match sheep.farm {
      some(farm_sheep) => farm.choose(farm_sheep, pasture, game.flock.size)
      none if has_dozed => {
        standby = try unsealed_standby(db, code, sheep.id)
        standby.waits_for(game.flock.size, game.last_choice(sheep.id))
      }
      none => try unsealed(db, code, game.turn, sheep.id)
    }

    picks.push(Pick { sheep, waits_for, has_dozed })
  }

  picks
}

// The spec functions `sealed_choice` and `sealed_standby` look like these two. They check what's
// read, so keep them apart from the code that reads it.
fn unsealed(db: State, code: Str, turn: Int, sheep_id: Str) -> Int? {
  sealed = try db.choices.get((code, turn, sheep_id))
  sealed.read(private_rows.read_as(sealed.owner))?.waits_for
}

fn unsealed_standby(db: State, code: Str, sheep_id: Str) -> Standby? {
  sealed = try db.standbys.get((code, sheep_id))
  sealed.read(private_rows.read_as(sealed.owner))
}
