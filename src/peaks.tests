fn middles(levels: [F32], floor: F64) -> List<Size> {
  find(levels, floor).map(peak => peak.middle())
}

test "a peak has to be above the floor, and not just on it" {
  expect middles([-99.0, -90.0, -99.0, -89.9375, -99.0], -90.0) == [3]
}

test "the floor isn't rounded to the levels' precision" {
  expect middles([-99.0, -90.0, -99.0], -90.000000001) == [1]
}

test "a flat top is one peak, at its middle" {
  expect middles([0.0, 5.0, 5.0, 5.0, 0.0], 1.0) == [2]
  expect middles([0.0, 5.0, 5.0, 0.0], 1.0) == [1]
  expect middles([5.0, 5.0, 5.0], 1.0) == [1]
  expect middles([-1.0, 0.0, -0.0, 0.0, -1.0], -5.0) == [2]
}

test "a flat top of any width is reported at its middle, wherever it starts" {
  for start in 0..3 {
    for side in 0..20 {
      slope = List.filled(start, F32(0))
      expect middles(slope + List.filled(2 * side + 1, F32(5)), 1.0) == [start + side]
      expect middles(slope + List.filled(2 * side + 2, F32(5)), 1.0) == [start + side]
    }
  }
}

test "a ledge on a slope isn't a peak" {
  expect middles([0.0, 3.0, 3.0, 5.0, 3.0, 3.0, 0.0], 1.0) == [3]
}

test "the first and last bins can be peaks" {
  expect middles([5.0, 2.0, 5.0], 1.0) == [0, 2]
  expect middles([5.0], 1.0) == [0]
  expect middles([], 1.0).is_empty()
}

test "infinite levels are ordinary ones" {
  expect middles([-F32.infinity(), F32.infinity(), 0.0], 1.0) == [1]
}
