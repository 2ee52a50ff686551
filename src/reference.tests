import ./mixing { Limits }

fn best_for(carriers: List<PositiveHertz>, room: Size) -> PositiveHertz {
  limits = Limits { max_coefficient: 10, tolerance: 0 }
  best(Mixer(carriers, limits) catch e { panic("{e.message}") }, room)
}

test "an odd carrier counts towards the reference only if there's room for it" {
  expect best_for([2000, 3000, 5000, 7], 1000) == 1000
  expect best_for([2000, 3000, 5000, 7], 1_000_000) == 1
}

test "with no two carriers to share one, the reference leaves nothing out" {
  expect best_for([], 1000) == 1 and best_for([2000], 1000) == 1
}
