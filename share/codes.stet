// A match's code is its address and its invitation, so it has to be hard to guess and easy to read
// out across a room.

// This leaves out the characters that look like one another: I, L and 1, and O and 0.
const alphabet = "ABCDEFGHJKMNPQRSTUVWXYZ23456789"
const code_size = 8

pub fn random_code() -> Text {
  var code = ""
  for _ in 0..code_size { code.push(alphabet[Random.below(alphabet.size)]) }
  code
}

// Splits a code in two, to be read out.
pub fn spaced(code: Str) -> Text {
  first_half = code.first_bytes(code_size / 2)
  "{first_half} {code.strip_prefix(first_half) else ""}"
}

// Reads a code however it was typed, or from a pasted link.
pub fn from_typed(typed: Str) -> Text {
  (whole, after_slash) = typed.cut_last('/')
  (after_slash else whole).trim().replace(" ", "").replace("-", "").upper_ascii()
}

expect spaced("ABCD2345") == "ABCD 2345"

expect from_typed(each(" abcd 2345 ", "ABCD-2345", "https://app.example/join/ABCD2345"))
  == "ABCD2345"

test "a code has eight characters, and each can be any of 31" {
  codes = List.filled_by(2_000, _ => random_code())
  expect codes.all(code => code.size == 8 and from_typed(spaced(code)) == code)
  expect Set.of(codes).size == codes.size
  for i in 0..8 { expect Set.of(codes.map(code => code[i])).size == 31 }
}
