test "a mixer whose sums could overflow is refused" {
  limits = Limits { max_coefficient: 2, tolerance: 0 }
  expect Mixer([max_hertz / 4, max_hertz / 4], limits).highest_order() == 4
  expect Mixer([max_hertz / 4, max_hertz / 4, 1], limits) fails :too_high
  expect Mixer([max_hertz], Limits { max_coefficient: max_hertz, tolerance: 0 }) fails :too_high
}

test "there may be 1,000 carriers, and no more" {
  limits = Limits { max_coefficient: 1, tolerance: 0 }
  expect Mixer(List.filled(1000, 5), limits).highest_order() == 1000
  expect Mixer(List.filled(1001, 5), limits) fails :too_many_carriers
}
