// Writes 0 for a sheep that stays.
fn waves_of(choices: [Int]) -> List<Int> { run(choices).map(wave => wave else 0) }

test "one leader can set off the whole flock, a sheep at a time" {
  expect waves_of([3, 0, 2, 1]) == [4, 1, 3, 2]
}

test "the longest stampede has a wave for each of twelve sheep" {
  expect waves_of(List.filled_by(12, i => 11 - i)) == List.filled_by(12, i => 12 - i)
}

test "a flock without a leader stays put" {
  expect waves_of([1, 1, 1]) == [0, 0, 0]
  expect waves_of([]).is_empty()
}

test "sheep in the same wave don't count for each other" {
  expect waves_of([0, 2, 2]) == [1, 0, 0]
  expect waves_of([0, 1, 1, 2]) == [1, 2, 2, 3]
}

test "several leaders jump together, and a gap stops the rest" {
  expect waves_of([0, 0, 1, 2, 5, 5]) == [1, 1, 2, 2, 0, 0]
}

test "a sheep that waits for more others than there are never jumps" {
  expect waves_of([0, 0, 3]) == [1, 1, 0]
}

// Line the sheep up from boldest to shyest, and they go over until one wants more than are ahead.
test "the same sheep jump as in a queue" (drawn: List<u8>) {
  choices = drawn.map(it => Int(it) % (drawn.size + 1))
  var over = 0
  for choice in choices.sorted() {
    if choice <= over { over += 1 }
  }

  expect run(choices).map(wave => wave is not none) == choices.map(choice => choice < over)
}
