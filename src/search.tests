import random
import ./hertz { max_hertz }

fn mixer_of(carriers: List<PositiveHertz>, max_coefficient: Bound, tolerance: Hertz) -> Mixer {
  Mixer(carriers, Limits { max_coefficient, tolerance }) catch e { panic("{e.message}") }
}

fn explained(mixer: Mixer, spur: Hertz) -> List<Int>? { explain(mixer, spur, tail.tails_of(mixer)) }

// Small carriers tie often, and large ones leave gaps.
test "it finds what exhaustive enumeration does" (seed: u32) {
  var rng = random.new(seed)
  highest = [4, 30, 1000][rng.below(3)]
  var carriers = List<PositiveHertz>()
  for _ in 0..rng.below(5) { carriers.push(1 + rng.below(highest)) }

  mixer = mixer_of(carriers, rng.below(4), rng.below(4))
  for _ in 0..4 {
    spur = rng.below(5 * highest)
    expect explained(mixer, spur) == exhaustive.explain(mixer, spur)
  }
}

test "it agrees at every frequency, where the orders are high enough to bisect" {
  mixer = mixer_of([23, 3], 12, 0)
  for spur in 0..320 {
    expect explained(mixer, spur) == exhaustive.explain(mixer, spur)
  }
}

test "a huge bound doesn't make it try every coefficient" {
  mixer = mixer_of([1000], max_hertz / 1000, 1)
  expect explained(mixer, max_hertz - 1001) == [max_hertz / 1000 - 1]
  expect explained(mixer, max_hertz - 500) is none
}

test "the largest frequencies don't overflow" {
  halves: List<PositiveHertz> = [max_hertz / 2, max_hertz / 2]
  expect explained(mixer_of(halves, 1, 0), max_hertz) == [1, 1]
  expect explained(mixer_of(halves, 1, max_hertz - 1), max_hertz) == [1, 0]
}
