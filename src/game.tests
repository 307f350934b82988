test "each sheep gets a name and a scarf of its own" {
  var game = Match { title: "Friday", host_id: "1", fence_count: 1, created: Moment.epoch() }
  for i, name in ["Sam", "Ann", " sam "] { game.add_sheep("{i}", name) }
  _ = game.flock.remove(1)
  game.add_sheep("3", "Sam")
  expect game.flock.map(sheep => "{sheep.name}: {sheep.color}")
    == ["Sam: 0", "sam 2: 2", "Sam 3: 1"]
}

test "the clover grows with the flock" {
  var game = Match { title: "Friday", host_id: "0", fence_count: 1, created: Moment.epoch() }
  for i in 0..3 { game.add_sheep("{i}", "Sam") }
  var pastures = List<Pasture>()
  for _ in 0..1_000 {
    game.open_fence(Moment.epoch())
    if game.stage is :choosing(posted) { pastures.push(posted) }
  }

  (near, far) = (pastures.map(it => it.near), pastures.map(it => it.far))
  expect near.min() == 6 and near.max() == 15
  expect far.min() == 3 and far.max() == 21
}

fn names_given(wanted: [Str]) -> List<Text> {
  var game = Match { title: "Friday", host_id: "0", fence_count: 1, created: Moment.epoch() }
  for i, name in wanted { game.add_sheep("{i}", name) }
  game.flock.map(sheep => sheep.name)
}

test "what can't be seen doesn't make a name different" {
  expect names_given(["Bo B", "Bo  B", "Bo\nB"]) == ["Bo B", "Bo B 2", "Bo B 3"]
  expect names_given(["Ann", "Ann\u{200b}"])[1].ends_with(" 2")
  expect names_given(["\u{200e}", "\u{3164}", "\u{0}"]) == ["Sheep", "Sheep 2", "Sheep 3"]
}

test "a character that merely draws as blank is a look-alike, and makes a name different" {
  names: [Str] = ["Sam", "Sam\u{2800}", "\u{2800}"]
  expect names_given(names) == ["Sam", "Sam\u{2800}", "\u{2800}"]
}

test "a name can't turn the text after it around" { expect names_given(["\u{202e}nnA"]) == ["nnA"] }

// Parts of a name, and how each looks on a page.
table Piece        | typed: Str | seen: Str {
  small            | "e"        | "e"
  capital          | "E"        | "e"
  wide             | "\u{ff45}" | "e"
  accented         | "\u{e9}"   | "é"
  accent_added     | "e\u{301}" | "é"
  number           | "2"        | "2"
  space            | " "        | " "
  no_break_space   | "\u{a0}"   | " "
  new_line         | "\n"       | " "
  zero_width_space | "\u{200b}" | ""
  byte_order_mark  | "\u{feff}" | ""
  soft_hyphen      | "\u{ad}"   | ""
  filler           | "\u{3164}" | ""
  control          | "\u{1}"    | ""
  override         | "\u{202e}" | ""
  isolate          | "\u{2067}" | ""
}

type Pieces = List<Piece> where it.size <= 4
type FlockOfPieces = List<Pieces> where it.size <= 12

fn as_seen(name: Str) -> Text {
  var seen = Text(name)
  for piece in Piece.all { seen = seen.replace(piece.typed, piece.seen) }
  seen.words().list().join(" ")
}

test "every sheep has a name that can be seen, and told from the others" (flock: FlockOfPieces) {
  wanted = flock.map(pieces => pieces.map(piece => piece.typed).join(""))
  given = names_given(wanted.map(name => name[..]))
  seen = given.map(name => as_seen(name))
  expect not seen.has("") and Set.of(seen).size == seen.size
  for unruly in [Piece.new_line, :control, :override, :isolate] {
    expect not given.any(name => name.contains(unruly.typed))
  }
}

test "a name that needs its invisible joiners keeps them" {
  name = each("Zoë O'Neil", "👩\u{200d}🌾", "❤\u{fe0f}", "علی\u{200c}رضا", "דנה")
  expect names_given([name]) == [name]
}
