import ./rig { mixer_of }

// For each size of tail, how many carriers its table leaves out, or none if it has no table.
fn left_out(carriers: List<PositiveHertz>, room: Size) -> List<Size?> {
  mixer = mixer_of(carriers, 2, 1)
  lookups_of(mixer, 100, room).map(found => found.map(made => made.left_out.size))
}

test "a table leaves an odd carrier out only where there's no room for a whole one" {
  expect left_out([100, 300, 200, 100, 7], 1000) == [0, 0, 0, 0, 0]
  expect left_out([100, 300, 200, 100, 7], 150) == [0, 0, 0, none, 1]
  expect left_out([7, 100, 300, 200, 100], 200) == [0, 0, 0, 0, 0]
}
