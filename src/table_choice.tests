import ./rig { mixer_of }

fn best_for(carriers: List<PositiveHertz>, room: Size) -> PositiveHertz {
  best_exact_spacing(mixer_of(carriers, 10, 0), room)
}

test "an odd carrier counts towards the spacing only if there's room for it" {
  expect best_for([2000, 3000, 5000, 7], 1000) == 1000
  expect best_for([2000, 3000, 5000, 7], 1_000_000) == 1
}

test "with no two carriers to share one, the spacing leaves nothing out" {
  expect best_for([], 1000) == 1 and best_for([2000], 1000) == 1
}

test "a rough table's ceiling is above the highest order, or as high as there's room for" {
  mixer = mixer_of([2000, 3000, 5000, 7000, 11_000], 10, 0)
  expect best_rough_spacing(mixer, 10_000) == (1000, 51)
  expect best_rough_spacing(mixer, 400) == (1000, 8)
  expect best_rough_spacing(mixer, 10) is none
  expect best_rough_spacing(mixer_of([], 10, 0), 1000) is none
}

test "a rough table leaves odd carriers out only to make room for much higher orders" {
  mixer = mixer_of(each([7, 2000, 3000, 5000], [2000, 7, 3000, 5000], [2000, 3000, 5000, 7]), 10, 0)
  expect best_rough_spacing(mixer, 1_000_000) == (1, 41)
  expect best_rough_spacing(mixer, 50_000) == (1000, 41)
}

test "a rough table's spacing needn't be that of any two carriers" {
  expect best_rough_spacing(mixer_of([6000, 7, 10_000, 15_000, 11], 10, 0), 1000) == (1000, 51)
}

// For each size of tail, how many carriers its table leaves out, or none if it has no table.
fn left_out(carriers: List<PositiveHertz>, room: Room) -> List<Size?> {
  mixer = mixer_of(carriers, 2, 1)
  exact_lookups_of(mixer, 100, room).map(found => found.map(made => made.left_out.size))
}

test "a table leaves an odd carrier out only where there's no room for a whole one" {
  expect left_out([100, 300, 200, 100, 7], 1000) == [0, 0, 0, 0, 0, none]
  expect left_out([100, 300, 200, 100, 7], 150) == [0, 0, 0, none, 1, none]
  expect left_out([7, 100, 300, 200, 100], 200) == [0, 0, 0, 0, 0, none]
}

// For each size of tail, whether it has a rough lookup if it has no exact one.
fn has_rough(carriers: List<PositiveHertz>) -> List<Bool> {
  exact = List<Lookup?>.filled(carriers.size + 1, none)
  rough_lookups_of(mixer_of(carriers, 20, 1), exact, 100, 500).map(found => found is not none)
}

test "a tail has no rough lookup if the search would do as little work without one" {
  expect has_rough([4000, 2000, 3000, 7, 5000]) == [false, false, false, true, true, true]

  // The clock can't make up for a wrong multiple of 5,000 Hz, so the search only tries one.
  expect has_rough([4000, 2000, 3000, 5000, 7]) == [false, false, false, false, true, true]
}
