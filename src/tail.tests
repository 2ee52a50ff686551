import ./rig { mixer_of }

test "the tail of all the carriers finds a spur's order without a search" {
  all = tails_of(mixer_of([125_000, 33, 156_250], 1000, 5), 100, 10_000)[0]
  expect all.lowest_order(5, 2 * 156_250 - 2 * 125_000 - 247 * 33, 3000) == 251
  expect all.lowest_order(5, 2 * 156_250 - 2 * 125_000 - 247 * 33, 250) is none
}
