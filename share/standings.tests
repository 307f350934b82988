import ./helpers { fence_with, flock_of }

fn summary(standings: [Standing]) -> List<Text> {
  standings.map(it => "{it.place} {it.sheep.name} {it.total}")
}

test "points add up over the fences, and a tie shares a place" {
  fences = [fence_with(9, 6, [0, 1, 4, 4]), fence_with(9, 8, [4, 0, 4, 4])]
  standings = after(flock_of(4), fences)
  expect summary(standings) == ["1 Bo 10", "2 Cy 7", "2 Di 7", "4 Ann 5"]
  expect standings[0].points == [3, 7]
}

test "everyone is level before the first fence" {
  expect summary(after(flock_of(2), [])) == ["1 Ann 0", "1 Bo 0"]
}

test "a sheep that has left isn't ranked, but it still ate its share" {
  expect summary(after(flock_of(2), [fence_with(5, 12, [3, 1, 0])])) == ["1 Bo 6", "2 Ann 5"]
}

test "there's a winner even if every total is below zero" {
  standings = after(flock_of(3), [fence_with(0, 2, [0, 0, 0]), fence_with(0, 2, [0, 1, 1])])
  expect summary(standings) == ["1 Bo -1", "1 Cy -1", "3 Ann -2"]
  expect winners(standings).map(sheep => sheep.name) == ["Bo", "Cy"]
}
