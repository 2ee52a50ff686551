import random

// Tones that are 10 Hz apart.
fn evenly_spaced(levels: [F32]) -> List<Tone> {
  List.filled_by(levels.size, at => Tone { frequency: 10 * at, level: levels[at] })
}

// Some have so few levels that most of them tie.
fn any_tones(edit rng: random.Rng) -> List<Tone> {
  level_count = [2, 5, 1000][rng.below(3)]
  var tones = List<Tone>(), frequency: Hertz = rng.below(3)
  for _ in 0..rng.below(40) {
    tones.push(Tone { frequency, level: F32(rng.below(level_count)) })
    frequency += 1 + rng.below(5)
  }

  tones
}

fn plain_strongest_near(tones: [Tone], skirt: Hertz, at: Size) -> Size {
  List
    .filled_by(tones.size, other => other)
    .filter(other => (tones[other].frequency - tones[at].frequency).abs() <= skirt)
    .sorted_by(other => (-tones[other].level, tones[other].frequency))[0]
}

test "a tone that's exactly the skirt away is near enough, on either side" {
  tones = evenly_spaced([1.0, 2.0, 1.0])
  expect strongest_near_each(tones, 10) == [1, 1, 1]
  expect strongest_near_each(tones, 9) == [0, 1, 2]
}

test "of two tones at one level, the lower is the stronger" {
  expect strongest_near_each(evenly_spaced([5.0, 5.0]), 10) == [0, 0]
  expect strongest_near_each(evenly_spaced([-0.0, 0.0]), 10) == [0, 0]
  expect strongest_near_each(evenly_spaced([F32.infinity(), F32.infinity()]), 10) == [0, 0]
}

test "the strongest tone near each is the one that a plain search finds" (seed: u64) {
  var rng = random.new(seed)
  tones = any_tones(edit rng)
  for skirt in [0, 1, 3, 5, 8, 20, hertz.max_hertz] {
    expect strongest_near_each(tones, skirt)
      == List.filled_by(tones.size, at => plain_strongest_near(tones, skirt, at))
  }
}
