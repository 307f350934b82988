// A match's code is its address and its invitation, so it has to be hard to guess and easy to read
// out across a room.

// This leaves out the characters that look like one another: I, L and 1, and O and 0.
const alphabet = "ABCDEFGHJKMNPQRSTUVWXYZ23456789"
const code_size = 8

pub fn random_code() -> Text {
  var code = ""
  for _ in 0..code_size { code.push(alphabet[Random.below(alphabet.size)]) }
  code
}
