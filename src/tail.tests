import ./rig { mixer_of }

// For each size of tail, how many carriers its table leaves out, or none if it has no table.
fn left_out(carriers: List<PositiveHertz>, room: Size) -> List<Size?> {
  mixer = mixer_of(carriers, 2, 1)
  lookups_of(mixer, 100, room).map(found => found.map(made => made.left_out.size))
}

test "a table leaves an odd carrier out only where there's no room for a whole one" {
  expect left_out([100, 300, 200, 100, 7], 1000) == [0, 0, 0, 0, 0]
  expect left_out([100, 300, 200, 100, 7], 150) == [0, 0, 0, none, 1]
  expect left_out([7, 100, 300, 200, 100], 200) == [0, 0, 0, 0, 0]
}

// For each size of tail, whether it has a rough lookup if it has no exact one.
fn has_rough(carriers: List<PositiveHertz>) -> List<Bool> {
  exact = List<Lookup?>.filled(carriers.size + 1, none)
  rough_lookups_of(mixer_of(carriers, 20, 1), exact, 100, 500).map(found => found is not none)
}

test "a tail has no rough lookup if the search would do as little work without one" {
  expect has_rough([4000, 2000, 3000, 7, 5000]) == [false, false, false, true, true, true]

  // The clock can't make up for a wrong multiple of 5,000 Hz, so the search only tries one.
  expect has_rough([4000, 2000, 3000, 5000, 7]) == [false, false, false, false, true, true]
}

test "the tail of all the carriers finds a spur's order without a search" {
  all = tails_of(mixer_of([125_000, 33, 156_250], 1000, 5), 100, 10_000)[0]
  expect all.lowest_order(5, 2 * 156_250 - 2 * 125_000 - 247 * 33, 3000) == 251
  expect all.lowest_order(5, 2 * 156_250 - 2 * 125_000 - 247 * 33, 250) is none
}
