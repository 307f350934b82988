import ./helpers { fence_with }

test "each side is divided evenly, the remainders are discarded, and the leader pays" {
  outcome = fence_with(9, 17, [0, 1, 2, 4, 5]).outcome()
  expect outcome.far == Share { clover: 17, sheep_count: 3, per_sheep: 5, discarded: 2 }
  expect outcome.near == Share { clover: 9, sheep_count: 2, per_sheep: 4, discarded: 1 }
  expect outcome.fates.map(fate => fate.points) == [4, 5, 5, 4, 4]
  expect outcome.wave_count() == 3
}

test "in a standoff nobody gets any of the far side" {
  outcome = fence_with(7, 30, [1, 1, 2]).outcome()
  expect outcome.fates.map(fate => fate.points) == [2, 2, 2]
  expect outcome.far.discarded == 30 and outcome.wave_count() == 0
}

test "every leader pays, even if there's too little clover to go round" {
  expect fence_with(9, 2, [0, 0, 1]).outcome().fates.map(fate => fate.points) == [-1, -1, 0]
}

test "all the clover is either eaten or discarded" (near: u8, far: u8, drawn: [u8; 5]) {
  outcome = fence_with(near, far, drawn.map(it => Int(it) % 6)).outcome()
  eaten = outcome.fates.sum(fate => fate.clover)
  expect eaten + outcome.near.discarded + outcome.far.discarded == Int(near) + far
}
