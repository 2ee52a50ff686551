import ./rig { mixer_of }

fn best_for(carriers: List<PositiveHertz>, room: Size) -> PositiveHertz {
  best(mixer_of(carriers, 10, 0), room)
}

test "an odd carrier counts towards the reference only if there's room for it" {
  expect best_for([2000, 3000, 5000, 7], 1000) == 1000
  expect best_for([2000, 3000, 5000, 7], 1_000_000) == 1
}

test "with no two carriers to share one, the reference leaves nothing out" {
  expect best_for([], 1000) == 1 and best_for([2000], 1000) == 1
}
