import random
import ./hertz { PositiveHertz }
import ./rig { any_carrier, carriers_at, mixer_for, mixer_of }
import ./table_choice

// The room decides how many of the tails have tables.
fn explained(mixer: Mixer, spur: Hertz, room: table_choice.Room = 1000) -> List<Int>? {
  explain(mixer, spur, tail.tails_of(mixer, 100, room))
}

// Small carriers tie often, and large ones leave gaps.
test "it finds what exhaustive enumeration does" (seed: u32) {
  var rng = random.new(seed)
  highest = [4, 30, 1000][rng.below(3)]
  var carriers = List<Carrier>()
  for _ in 0..rng.below(5) { carriers.push(any_carrier(edit rng, highest, 3)) }

  max_order: Order? = if rng.below(2) == 0 { rng.below(8) } else { none }
  mixer = mixer_for(carriers, rng.below(4), max_order)
  for _ in 0..4 {
    spur = rng.below(5 * highest)
    expected = exhaustive.explain(mixer, spur)
    for room in [0, 30, 1000] { expect explained(mixer, spur, room) == expected }
    expect explained(mixer.tightened(), spur) == expected
  }
}

test "it agrees at every frequency, where the orders are high enough to bisect" {
  mixer = mixer_of([23, 3], 12, 0)
  for spur in 0..320 {
    expect explained(mixer, spur) == exhaustive.explain(mixer, spur)
  }
}

test "it agrees where there's only room for tables that leave the odd carrier out" {
  mixer = mixer_of([100, 300, 200, 100, 7], 2, 1)
  tails = tail.tails_of(mixer, 100, 150)
  for spur in 0..220 {
    expect explain(mixer, spur, tails) == exhaustive.explain(mixer, spur)
  }
}

test "it agrees on a channel plan, whatever order the rough tables have room for" {
  mixer = mixer_of([55, 61, 67, 73, 79], 2, 0)
  tails = tail.tails_of(mixer, 100, each(60, 200, 600))
  for spur in 0..100 {
    expect explain(mixer, spur, tails) == exhaustive.explain(mixer, spur)
  }
}

test "a huge bound doesn't make it try every coefficient" {
  mixer = mixer_of([1000], max_hertz / 1000, 1)
  expect explained(mixer, max_hertz - 1001) == [max_hertz / 1000 - 1]
  expect explained(mixer, max_hertz - 500) is none
}

test "the largest frequencies don't overflow" {
  halves: List<PositiveHertz> = [max_hertz / 2, max_hertz / 2]
  expect explained(mixer_of(halves, 1, 0), max_hertz) == [1, 1]
  expect explained(mixer_of(halves, 1, max_hertz - 1), max_hertz) == [1, 0]
}

test "the tables hold the largest tolerance and the largest reach at once" {
  mixer = mixer_of([1, max_hertz / 4 - 1, max_hertz / 4], 2, each(0, max_hertz / 2, max_hertz))
  for spur in [0, 1, max_hertz / 2 + 1, max_hertz - 1, max_hertz] {
    expect explained(mixer, spur) == exhaustive.explain(mixer, spur)
  }
}

test "so many combinations that they can't be counted in 64 bits" {
  mixer = mixer_of(List.filled(45, 1000), 1, 0)
  expect explained(mixer, 2000) == [1, 1] + List.filled(43, 0)
}

test "a spur between the multiples of the spacing is soon found to be unexplained" {
  mixer = mixer_of(List.filled_by(12, i => 1000 * (i + 1)), 10, 5)
  expect explained(mixer, 20_006, 100_000) is none
  expect explained(mixer, 20_005, 100_000) == [0, 0, 0, 0, 0, 0, 0, 1, 0, 0, 0, 1]
}

test "a bound of 0, with no room for tables" {
  expect explained(mixer_of([3, 5], 0, 1), 1, 0) == [0, 0]
}

test "a carrier whose bound is 0 doesn't spoil the others' spacing" {
  mixer = mixer_for(carriers_at([3000, 5000, 7000], 1_000_000_000) + carriers_at([7], 0), 5)
  expect explained(mixer, 20_007) is none
}

test "the largest drifts don't overflow" {
  wide = Carrier { frequency: max_hertz / 8 + 1, bound: 2, drift: max_hertz / 8 - 1 }
  unused = Carrier { frequency: max_hertz, bound: 0, drift: max_hertz - 1 }
  mixer = mixer_for([wide, unused, wide], each(0, max_hertz / 2, max_hertz))
  for spur in [0, 1, 2, max_hertz / 2 + 1, max_hertz - 1, max_hertz] {
    expect explained(mixer, spur, each(0, 1000)) == exhaustive.explain(mixer, spur)
  }
}

test "a drift reaches a spur that's off the spacing, once the multiple is high enough" {
  mixer = mixer_for([Carrier { frequency: 1_000_000, bound: 1_000_000_000, drift: 1 }], 0)
  expect explained(mixer, 400_000_400) == [400] and explained(mixer, 400_000_401) is none
}
