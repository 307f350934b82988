import ../../share/fence { share }
import ../../share/helpers { fence_with }

test "each kind of ending has its headline" {
  (choices, start) = each(
    ([1, 1, 1], "Standoff!"),
    ([0, 1, 2], "Stampede!"),
    ([0, 2, 2], "A lone leap."),
    ([0, 1, 3], "The flock splits."),
  )
  expect headline(fence_with(6, 9, choices).outcome()).starts_with(start)
}

test "each wave names its own sheep" {
  outcome = fence_with(6, 9, [2, 0, 1, 0, 2]).outcome()
  expect of_wave(outcome, 1) == "Bo and Di lead, and pay a point each."
  expect of_wave(outcome, 2) == "Ann, Cy and Ed follow."
}

test "a side's division is spelled out" {
  expect of_share(share(17, 3)) == "17 clover ÷ 3 sheep = 5 each, with 2 discarded."
  expect of_share(share(8, 2)) == "8 clover ÷ 2 sheep = 4 each."
  expect of_share(share(8, 1)) == "One sheep eats all 8 clover."
  expect of_share(share(8, 0)) == "Nobody is there to eat its 8 clover."
}
