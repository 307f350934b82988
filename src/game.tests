test "each sheep gets a name and a scarf of its own" {
  var game = Match { title: "Friday", host_id: "1", fence_count: 1, created: Moment.epoch() }
  for i, name in ["Sam", "Ann", " sam "] { game.add_sheep("{i}", name) }
  _ = game.flock.remove(1)
  game.add_sheep("3", "Sam")
  expect game.flock.map(sheep => "{sheep.name}: {sheep.color}")
    == ["Sam: 0", "sam 2: 2", "Sam 3: 1"]
}

test "the clover grows with the flock" {
  var game = Match { title: "Friday", host_id: "0", fence_count: 1, created: Moment.epoch() }
  for i in 0..3 { game.add_sheep("{i}", "Sam") }
  var pastures = List<Pasture>()
  for _ in 0..1_000 {
    game.open_fence()
    if game.stage is :choosing(posted) { pastures.push(posted) }
  }

  (near, far) = (pastures.map(it => it.near), pastures.map(it => it.far))
  expect near.min() == 6 and near.max() == 15
  expect far.min() == 3 and far.max() == 21
}

fn names_given(wanted: [Str]) -> List<Text> {
  var game = Match { title: "Friday", host_id: "0", fence_count: 1, created: Moment.epoch() }
  for i, name in wanted { game.add_sheep("{i}", name) }
  game.flock.map(sheep => sheep.name)
}

test "what can't be seen doesn't make a name different" {
  expect names_given(["Bo B", "Bo  B", "Bo\nB"]) == ["Bo B", "Bo B 2", "Bo B 3"]
  expect names_given(["Ann", "Ann\u{200b}"])[1].ends_with(" 2")
  expect names_given(["\u{200e}", "\u{3164}", "\u{0}"]) == ["Sheep", "Sheep 2", "Sheep 3"]
}

test "a name can't turn the text after it around" { expect names_given(["\u{202e}nnA"]) == ["nnA"] }
