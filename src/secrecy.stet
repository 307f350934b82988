// Proves that no reply depends on what another sheep has sealed. Each function makes one call
// twice, changing a sealed choice and a standby in between, and compares the replies, including any
// refusal.
// Nothing calls this code: `stet prove` proves it. Add each new export that takes `db` to it.
import server/backend { Now, Tx, User }
import server/private_rows { Private }
import ../share/fence_clock { FenceClock }
import ../share/limits { FenceCount, Title }
import ../share/sheep { FarmSheep }
import ../share/standby { Standby }
import ./access
import ./board
import ./choices
import ./leaving
import ./lobby
import ./matches
import ./rematch
import ./standbys
import ./state { Choice, State }
import ./time_route

// Any sheep's sealed choice and standby, at any turn of any match, and what each might have been
// instead.
pub data Secret { code: Text, turn: Int, sheep_id: Text, instead: Int, standby_instead: Standby }

type Reply<T, E> = replied(T) | refused(E)

fn reply_to<T, E>(call: fn() -> T fails E) -> Reply<T, E> {
  :replied(call() catch refusal { return :refused(refusal) })
}

// Everyone in a match may know that a sheep has chosen, and that it has a standby, so this only
// replaces what's there.
fn change(edit db: State, secret: Secret) {
  key = (secret.code, secret.turn, secret.sheep_id)
  if db.choices.has(key) {
    db.choices.put(key, Private(secret.sheep_id, Choice { waits_for: secret.instead }))
  }

  standby_key = (secret.code, secret.sheep_id)
  if db.standbys.get(standby_key)?.owner == secret.sheep_id {
    db.standbys.put(standby_key, Private(secret.sheep_id, secret.standby_instead))
  }
}

// ## Queries

pub fn board_keeps(secret: Secret, user: User, edit db: State, code: Text) -> ProofOnly<Bool>
    fails nothing {
  claim result

  if user.id == secret.sheep_id { return proof_only(true) }
  before = reply_to(() => board.of_match(user, db, code))
  change(edit db, secret)
  proof same_undecided(old db, db, code)
  after = reply_to(() => board.of_match(user, db, code))
  proof_only(identical(before, after))
}

pub fn invitation_keeps(secret: Secret, user: User, edit db: State, code: Text) -> ProofOnly<Bool>
    fails nothing {
  claim result

  before = reply_to(() => lobby.invitation(user, db, code))
  change(edit db, secret)
  after = reply_to(() => lobby.invitation(user, db, code))
  proof_only(identical(before, after))
}

pub fn current_matches_keep(secret: Secret, user: User, edit db: State) -> ProofOnly<Bool>
    fails nothing {
  claim result

  before = reply_to(() => matches.current(user, db))
  change(edit db, secret)
  after = reply_to(() => matches.current(user, db))
  proof_only(identical(before, after))
}

pub fn past_matches_keep(secret: Secret, user: User, edit db: State) -> ProofOnly<Bool>
    fails nothing {
  claim result

  before = reply_to(() => matches.past(user, db))
  change(edit db, secret)
  after = reply_to(() => matches.past(user, db))
  proof_only(identical(before, after))
}

pub fn server_time_keeps(secret: Secret, user: User, now: Now, edit db: State) -> ProofOnly<Bool>
    fails nothing {
  claim result

  before = time_route.reply_for(user, now, db)
  change(edit db, secret)
  after = time_route.reply_for(user, now, db)
  proof_only(identical(before, after))
}

proof fn same_undecided(one: State, other: State, code: Text) {
  require every key: (Text, Int, Text) {
    (one.choices.row(key) is none) == (other.choices.row(key) is none)
  }

  claim if one.matches.row(code) is some(game) {
    identical(access.undecided(one, code, game), access.undecided(other, code, game))
  }
}

// ## Mutations

// Whether the secret is the only difference, so that later replies can't give it away either.
spec fn agree_but_for(secret: Secret, one: State, other: State) -> Bool {
  identical(one.names, other.names)
    and (every code: Text { one.matches.row(code) == other.matches.row(code) })
    and (every key: (Text, Text) {
      if key == (secret.code, secret.sheep_id) {
        one.standbys.row(key)?.owner == other.standbys.row(key)?.owner
      } else {
        identical(one.standbys.row(key), other.standbys.row(key))
      }
    })
    and every key: (Text, Int, Text) {
      if key == (secret.code, secret.turn, secret.sheep_id) {
        (one.choices.row(key) is none) == (other.choices.row(key) is none)
      } else {
        identical(one.choices.row(key), other.choices.row(key))
      }
    }
}

fn is_made_alike<E>(
  secret: Secret,
  edit db: State,
  call: fn(edit State) fails E,
) -> ProofOnly<Bool> {
  var other = copy db

  // allow(lost-edit): the second world is only compared with the first.
  change(edit other, secret)
  reply = reply_to(() => call(edit db))
  other_reply = reply_to(() => call(edit other))
  proof_only(identical(reply, other_reply) and agree_but_for(secret, db, other))
}

pub fn joining_keeps(
  secret: Secret,
  user: User,
  now: Now,
  edit db: State,
  code: Text,
  standby: Standby?,
) -> ProofOnly<Bool> fails nothing {
  claim result

  is_made_alike(secret, edit db, world => lobby.join(user, now, edit world, code, standby))
}

pub fn changing_standby_keeps(
  secret: Secret,
  user: User,
  now: Now,
  edit db: State,
  code: Text,
  standby: Standby,
) -> ProofOnly<Bool> fails nothing {
  claim result

  is_made_alike(secret, edit db, world => standbys.change(user, now, edit world, code, standby))
}

pub fn setting_fence_count_keeps(
  secret: Secret,
  user: User,
  edit db: State,
  code: Text,
  count: FenceCount,
) -> ProofOnly<Bool> fails nothing {
  claim result

  is_made_alike(secret, edit db, world => lobby.set_fence_count(user, edit world, code, count))
}

pub fn adding_farm_sheep_keeps(
  secret: Secret,
  user: User,
  edit db: State,
  code: Text,
  sheep: FarmSheep,
) -> ProofOnly<Bool> fails nothing {
  claim result

  is_made_alike(secret, edit db, world => lobby.add_farm_sheep(user, edit world, code, sheep))
}

pub fn taking_back_keeps(
  secret: Secret,
  user: User,
  now: Now,
  edit db: State,
  code: Text,
  turn: Int,
) -> ProofOnly<Bool> fails nothing {
  claim result

  is_made_alike(secret, edit db, world => choices.take_back(user, now, edit world, code, turn))
}

pub fn leaving_keeps(
  secret: Secret,
  user: User,
  now: Now,
  edit db: State,
  code: Text,
  turn: Int,
  to_keep_place: Bool,
) -> ProofOnly<Bool> fails nothing {
  claim result

  is_made_alike(
    secret,
    edit db,
    world => leaving.leave(user, now, edit world, code, turn, to_keep_place),
  )
}

pub fn sending_home_keeps(
  secret: Secret,
  user: User,
  now: Now,
  edit db: State,
  code: Text,
  turn: Int,
  sheep_id: Text,
) -> ProofOnly<Bool> fails nothing {
  claim result

  is_made_alike(
    secret,
    edit db,
    world => leaving.send_home(user, now, edit world, code, turn, sheep_id),
  )
}

// The other mutations draw clover, a farm sheep's choice or a code at random. Two runs then differ
// anyway, so only their refusals are compared. `choices.choose` has claims about what it saves.
fn is_refused_alike<E>(
  secret: Secret,
  edit db: State,
  call: fn(edit State) fails E,
) -> ProofOnly<Bool> {
  var other = copy db

  // allow(lost-edit): the second world is only compared with the first.
  change(edit other, secret)
  reply = reply_to(() => call(edit db))
  other_reply = reply_to(() => call(edit other))
  proof_only(identical(reply, other_reply))
}

pub fn choosing_keeps(
  secret: Secret,
  user: User,
  now: Now,
  edit db: State,
  code: Text,
  turn: Int,
  waits_for: Int,
) -> ProofOnly<Bool> fails nothing {
  claim result

  is_refused_alike(
    secret,
    edit db,
    world => choices.choose(user, now, edit world, code, turn, waits_for),
  )
}

pub fn starting_keeps(
  secret: Secret,
  user: User,
  now: Now,
  edit db: State,
  code: Text,
) -> ProofOnly<Bool> fails nothing {
  claim result

  is_refused_alike(secret, edit db, world => lobby.start(user, now, edit world, code))
}

pub fn hosting_keeps(
  secret: Secret,
  user: User,
  edit db: State,
  edit tx: Tx,
  title: Title,
  count: FenceCount,
  clock: FenceClock?,
  standby: Standby?,
) -> ProofOnly<Bool> fails nothing {
  claim result

  is_refused_alike(secret, edit db, world => {
    _ = matches.host(user, edit world, edit tx, title, count, clock, standby)
  })
}

pub fn rematch_keeps(
  secret: Secret,
  user: User,
  edit db: State,
  edit tx: Tx,
  code: Text,
) -> ProofOnly<Bool> fails nothing {
  claim result

  is_refused_alike(secret, edit db, world => {
    _ = rematch.play_again(user, edit world, edit tx, code)
  })
}
