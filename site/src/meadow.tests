test "every sheep stands on its own side of the fence, in a spot of its own" {
  (size, columns, rows) = each((4, 2, 2), (6, 3, 2), (12, 3, 4))
  near = List.filled_by(size, i => spot(i, columns, rows, false))
  far = List.filled_by(size, i => spot(i, columns, rows, true))
  expect near.all(((left, top)) => 5 < left < 42 and 0 < top < 100)
  expect far.all(((left, top)) => 58 < left < 95 and 0 < top < 100)
  expect Set.of(near + far).size == 2 * size
}
