import ./hertz { PositiveHertz }
import ./rig { carriers_at, mixer_for, mixer_of }

fn explained(carriers: [PositiveHertz], bound: Bound, tolerance: Hertz, spur: Hertz) -> List<Int>? {
  explain(mixer_of(carriers, bound, tolerance), spur)
}

test "a third-order intermodulation product" {
  expect explained([1000, 1010], 3, 0, 990) == [2, -1]
}

test "the tolerance includes its ends" {
  expect explained([1000], 3, 5, 2005) == [2] and explained([1000], 3, 5, 1995) == [2]
  expect explained([1000], 3, 5, 2006) is none and explained([1000], 3, 5, 1994) is none
}

test "a lower order beats a closer frequency" { expect explained([100, 303], 3, 5, 300) == [0, 1] }

test "the bound limits each coefficient, and not the order" {
  expect explained([1000, 7], 2, 0, 2014) == [2, 2]
  expect explained([1000, 7], 2, 0, 3000) is none
}

test "a tie goes to the larger coefficient of the earlier carrier" {
  expect explained([500, 500], 3, 0, 500) == [1, 0]
  expect explained([10, 30, 50], 3, 0, 20) == [2, 0, 0]
  expect explained([10, 30, 50], 1, 0, 20) == [0, -1, 1]
}

test "a spur near 0 Hz needs no carriers" {
  expect explained([3, 4], 3, 5, 4) == [0, 0]
  expect explained([3, 4], 0, 5, 6) is none
}

test "each carrier keeps to its own bound" {
  mixer = mixer_for([Carrier { frequency: 1000, bound: 1 }, Carrier { frequency: 7, bound: 9 }], 0)
  expect explain(mixer, 1063) == [1, 9]
  expect explain(mixer, 1070) is none and explain(mixer, 2000) is none
}

test "the highest order is allowed, and limits plain harmonics too" {
  mixer = mixer_for(carriers_at([1000, 7], 5), 0, 3)
  expect explain(mixer, 3000) == [3, 0] and explain(mixer, 1993) == [2, -1]
  expect explain(mixer, 4000) is none and explain(mixer, 1986) is none
}

test "a window counts each drift by its absolute coefficient, and includes its ends" {
  carriers = [
    Carrier { frequency: 1000, bound: 2, drift: 3 },
    Carrier { frequency: 300, bound: 1, drift: 10 },
  ]
  mixer = mixer_for(carriers, 1)
  expect mixer.measure([2, -1]).window == 17
  expect explain(mixer, 1683) == [2, -1] and explain(mixer, 1717) == [2, -1]
  expect explain(mixer, 1682) is none and explain(mixer, 1718) is none
}

test "neither a closer frequency nor a narrower window wins" {
  wide = Carrier { frequency: 100, bound: 3, drift: 20 }
  expect explain(mixer_for([wide] + carriers_at([115], 3), 0), 115) == [1, 0]
  expect explain(mixer_for(carriers_at([55], 3) + [wide], 0), 110) == [0, 1]
}

test "a combination that's stated to be below 0 Hz may really be above it" {
  mixer = mixer_for([Carrier { frequency: 100, bound: 1, drift: 9 }] + carriers_at([102], 1), 0)
  expect explain(mixer, 5) == [1, -1]
}
