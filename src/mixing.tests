import ./rig { carriers_at, mixer_of }

test "a mixer whose sums could overflow is refused" {
  expect mixer_of([max_hertz / 4, max_hertz / 4], 2, 0).highest_order() == 4
  expect Mixer.of(carriers_at([max_hertz / 4, max_hertz / 4, 1], 2), 0, none) is none
  expect Mixer.of(carriers_at([max_hertz], max_hertz), 0, none) is none
}

test "a combination's order and frequency, at the largest reach" {
  mixer = mixer_of([max_hertz / 4 - 1, max_hertz / 4, 1], 2, 0)
  expect mixer.measure([2, -1, 0]) == Measures { order: 3, frequency: max_hertz / 4 - 2, window: 0 }
  expect mixer.measure([-2, -2, -2]) == Measures { order: 6, frequency: -max_hertz, window: 0 }
}
