// Proves that no reply depends on what another sheep has sealed. Each function makes one call
// twice, changing a sealed choice in between, and compares the replies, including any refusal.
// Nothing calls this code: `stet prove` proves it. Add a function here for each new export.
import server/backend { User }
import server/private_rows { Private }
import ./access
import ./board
import ./lobby
import ./matches
import ./state { Choice, State }

// Any sealed choice, at any turn of any match, and what it might have been instead.
pub data Secret { code: Text, turn: Int, sheep_id: Text, instead: Int }

type Reply<T, E> = replied(T) | refused(E)

fn reply_to<T, E>(call: fn() -> T fails E) -> Reply<T, E> {
  :replied(call() catch refusal { return :refused(refusal) })
}

// Everyone in a match may know that a sheep has chosen, so this only replaces a choice that's
// there.
fn change(edit db: State, secret: Secret) {
  key = (secret.code, secret.turn, secret.sheep_id)
  if db.choices.has(key) {
    db.choices.put(key, Private(secret.sheep_id, Choice { waits_for: secret.instead }))
  }
}

pub fn board_keeps(secret: Secret, user: User, edit db: State, code: Text) -> ProofOnly<Bool>
    fails nothing {
  claim result

  if user.id == secret.sheep_id { return proof_only(true) }
  before = reply_to(() => board.of_match(user, db, code))
  change(edit db, secret)
  proof same_undecided(old db, db, code)
  after = reply_to(() => board.of_match(user, db, code))
  proof_only(identical(before, after))
}

pub fn invitation_keeps(secret: Secret, user: User, edit db: State, code: Text) -> ProofOnly<Bool>
    fails nothing {
  claim result

  before = reply_to(() => lobby.invitation(user, db, code))
  change(edit db, secret)
  after = reply_to(() => lobby.invitation(user, db, code))
  proof_only(identical(before, after))
}

pub fn current_matches_keep(secret: Secret, user: User, edit db: State) -> ProofOnly<Bool>
    fails nothing {
  claim result

  before = reply_to(() => matches.current(user, db))
  change(edit db, secret)
  after = reply_to(() => matches.current(user, db))
  proof_only(identical(before, after))
}

pub fn past_matches_keep(secret: Secret, user: User, edit db: State) -> ProofOnly<Bool>
    fails nothing {
  claim result

  before = reply_to(() => matches.past(user, db))
  change(edit db, secret)
  after = reply_to(() => matches.past(user, db))
  proof_only(identical(before, after))
}

proof fn same_undecided(one: State, other: State, code: Text) {
  require every key: (Text, Int, Text) {
    (one.choices.row(key) is none) == (other.choices.row(key) is none)
  }

  claim if one.matches.row(code) is some(game) {
    identical(access.undecided(one, code, game), access.undecided(other, code, game))
  }

  if one.matches.row(code) is some(game) {
    filter_same(
      game.flock,
      sheep => sheep.farm is none and one.choices.row((code, game.turn, sheep.id)) is none,
      sheep => sheep.farm is none and other.choices.row((code, game.turn, sheep.id)) is none,
    )
  }
}
