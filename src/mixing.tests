test "a mixer whose sums could overflow is refused" {
  limits = Limits { max_coefficient: 2, tolerance: 0 }
  expect Mixer([max_hertz / 4, max_hertz / 4], limits).highest_order() == 4
  expect Mixer([max_hertz / 4, max_hertz / 4, 1], limits) fails :too_high
  expect Mixer([max_hertz], Limits { max_coefficient: max_hertz, tolerance: 0 }) fails :too_high
}

test "a combination's order and frequency, at the largest reach" {
  mixer = Mixer([max_hertz / 4 - 1, max_hertz / 4, 1], Limits { max_coefficient: 2, tolerance: 0 })
  expect mixer.order([2, -1, 0]) == 3 and mixer.frequency([2, -1, 0]) == max_hertz / 4 - 2
  expect mixer.order([-2, -2, -2]) == 6 and mixer.frequency([-2, -2, -2]) == -max_hertz
}

test "there may be 1,000 carriers, and no more" {
  limits = Limits { max_coefficient: 1, tolerance: 0 }
  expect Mixer(List.filled(1000, 5), limits).highest_order() == 1000
  expect Mixer(List.filled(1001, 5), limits) fails :too_many_carriers
}
