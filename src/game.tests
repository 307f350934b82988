test "each sheep gets a name and a scarf of its own" {
  var game = Match { title: "Friday", host_id: "1", fence_count: 1, created: Moment.epoch() }
  for i, name in ["Sam", "Ann", " sam "] { game.add_sheep("{i}", name) }
  _ = game.flock.remove(1)
  game.add_sheep("3", "Sam")
  expect game.flock.map(sheep => "{sheep.name}: {sheep.color}")
    == ["Sam: 0", "sam 2: 2", "Sam 3: 1"]
}

test "the clover grows with the flock" {
  var game = Match { title: "Friday", host_id: "0", fence_count: 1, created: Moment.epoch() }
  for i in 0..3 { game.add_sheep("{i}", "Sam") }
  var pastures = List<Pasture>()
  for _ in 0..1_000 {
    game.open_fence()
    if game.stage is :choosing(posted) { pastures.push(posted) }
  }

  (near, far) = (pastures.map(it => it.near), pastures.map(it => it.far))
  expect near.min() == 6 and near.max() == 15
  expect far.min() == 3 and far.max() == 21
}
