// Getting a match ready: joining it, setting it up and starting it.
import calls
import server/backend { Now, User }
import server/private_rows { Private }
import ../share/fence_clock { FenceClock }
import ../share/limits { FenceCount, max_current_matches, max_daily_matches, max_sheep, min_sheep }
import ../share/sheep { FarmSheep }
import ../share/standby { Standby }
import ./access
import ./account
import ./game { Match }
import ./state { State }

// `obstacle` says why nobody can join now, if that's so.
pub data Invitation {
  title: Text,
  host_name: Text,
  fence_count: Int,
  clock: FenceClock?,
  sheep_count: Int,
  has_joined: Bool,
  obstacle: Text?,
}

export query invitation(user: User, db: State, code: Text) -> Invitation {
  game = access.invited_match(db, user, code)
  Invitation {
    title: game.title,
    host_name: game.host_name(),
    fence_count: game.fence_count,
    clock: game.clock,
    sheep_count: game.sheep_count(),
    has_joined: game.has_contender(user.id),
    obstacle: obstacle_to_joining(game),
  }
}

export mutation join(user: User, now: Now, edit db: State, code: Text, standby: Standby? = none) {
  claim if succeeds {
    db.matches.row(code) is some(saved) and saved.has_sheep(user.id)
  }

  enter(edit db, user, now, code, access.invited_match(db, user, code), standby)
}

// Saves the match with the user in it, unless they're in it already.
pub fn enter(
  edit db: State,
  user: User,
  now: Moment,
  code: Str,
  take game: Match,
  standby: Standby?,
) {
  // A newcomer to a timed match has just the standby that they picked.
  claim if succeeds and (old game).clock is not none and not (old game).has_sheep(user.id) {
    standby is not none and access.sealed_standby(db, code, user.id) == standby
  }

  if game.has_sheep(user.id) { return }
  if obstacle_to_joining(game) is some(reason) { fail calls.invalid(reason) }
  if db.current_match_count(user.id) >= max_current_matches {
    fail calls.invalid(
      "You're in {max_current_matches} matches already. Finish or leave one first."
    )
  }

  if db.daily_match_count(user.id, now) >= max_daily_matches {
    fail calls.invalid(
      "You've been in {max_daily_matches} matches in the last 24 hours. Come back later."
    )
  }

  if game.clock is not none {
    picked = standby
      else fail calls.invalid("Pick a standby, for any fence that you miss.", field: "standby")
        .with_code("needs_standby")
    db.standbys.put((code, user.id), Private(user.id, picked))
  }

  game.add_sheep(user.id, account.name_of(db, user.id))
  db.matches.put(code, game)
}

fn obstacle_to_joining(game: Match) -> Text? {
  match game.stage {
    :gathering => if game.flock.size >= max_sheep { some("This flock is full.") } else { none }
    :choosing(_) => "This match has already started."
    :finished => "This match is over."
  }
}

export mutation set_fence_count(user: User, edit db: State, code: Text, fence_count: FenceCount) {
  claim succeeds == ((old db).matches.row(code) is some(was) and may_set_up(was, user.id))
  claim if succeeds { db.matches.row(code)?.fence_count == fence_count }

  var game = match_to_set_up(db, user, code)
  game.fence_count = fence_count
  db.matches.put(code, game)
}

export mutation add_farm_sheep(user: User, edit db: State, code: Text, sheep: FarmSheep) {
  var game = match_to_set_up(db, user, code)
  if game.has_sheep(sheep.id()) { return }
  if obstacle_to_joining(game) is some(reason) { fail calls.invalid(reason) }
  game.add_sheep(sheep.id(), sheep.title, farm: sheep)
  db.matches.put(code, game)
}

export mutation start(user: User, now: Now, edit db: State, code: Text) {
  claim succeeds
    == ((old db).matches.row(code) is some(was)
      and may_set_up(was, user.id)
      and was.flock.size >= 2)
  claim if succeeds { db.matches.row(code)?.stage is some(:choosing(_)) }

  var game = match_to_set_up(db, user, code)
  if game.flock.size < min_sheep { fail calls.invalid("It takes two sheep to make a flock.") }
  game.open_fence(now)
  db.matches.put(code, game)
}

fn match_to_set_up(db: State, user: User, code: Str) -> Match {
  game = access.hosted_match(db, user, code)
  if game.stage is not :gathering { fail calls.invalid("This match has already started.") }
  game
}

// This checks `match_to_set_up`, so keep them apart.
spec fn may_set_up(game: Match, user_id: Str) -> Bool {
  game.stage is :gathering and game.host_id == user_id and game.has_contender(user_id)
}
