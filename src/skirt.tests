import random

// Tones that are 10 Hz apart.
fn evenly_spaced(levels: [F32]) -> List<Tone> {
  List.filled_by(levels.size, at => Tone { frequency: 10 * at, level: levels[at] })
}

// Some have so few levels that most of them tie.
fn any_tones(edit rng: random.Rng) -> List<Tone> {
  level_count = [2, 5, 1000][rng.below(3)]
  var tones = List<Tone>(), frequency: Hertz = rng.below(3)
  for _ in 0..rng.below(40) {
    tones.push(Tone { frequency, level: F32(rng.below(level_count)) })
    frequency += 1 + rng.below(5)
  }

  tones
}

fn plain_strongest_near(tones: [Tone], skirt: Hertz, at: Size) -> Size {
  List
    .filled_by(tones.size, other => other)
    .filter(other => (tones[other].frequency - tones[at].frequency).abs() <= skirt)
    .sorted_by(other => (-tones[other].level, tones[other].frequency))[0]
}

test "a tone that's exactly the skirt away is near enough, on either side" {
  tones = evenly_spaced([1.0, 2.0, 1.0])
  expect strongest_near_each(tones, 10) == [1, 1, 1]
  expect strongest_near_each(tones, 9) == [0, 1, 2]
}

test "of two tones at one level, the lower is the stronger" {
  expect strongest_near_each(evenly_spaced([5.0, 5.0]), 10) == [0, 0]
  expect strongest_near_each(evenly_spaced([-0.0, 0.0]), 10) == [0, 0]
  expect strongest_near_each(evenly_spaced([F32.infinity(), F32.infinity()]), 10) == [0, 0]
}

test "the strongest tone near each is the one that a plain search finds" (seed: u64) {
  var rng = random.new(seed)
  tones = any_tones(edit rng)
  for skirt in [0, 1, 3, 5, 8, 20, hertz.max_hertz] {
    expect strongest_near_each(tones, skirt)
      == List.filled_by(tones.size, at => plain_strongest_near(tones, skirt, at))
  }
}

fn places_and_counts(levels: [F32], skirt: Hertz) -> List<(Size, Size)> {
  lines_of(evenly_spaced(levels), skirt).map(line => (line.place, line.ripples))
}

test "a ripple is counted on the strongest tone near it, and not on the nearest" {
  expect places_and_counts([8.0, 1.0, 2.0, 3.0, 9.0], 30) == [(0, 0), (4, 3)]
}

test "a ripple of a ripple is counted on the line that they lead to" {
  expect places_and_counts([1.0, 2.0, 3.0, 9.0, 3.0, 2.0, 1.0], 10) == [(3, 6)]
  expect places_and_counts([5.0, 5.0, 5.0, 5.0], 10) == [(0, 3)]
  expect places_and_counts([8.0, 3.0, 2.0, 1.0, 4.0, 9.0], 10) == [(0, 2), (5, 2)]
}

test "with no skirt, every tone has a line" {
  expect places_and_counts([1.0, 2.0, 2.0], 0) == [(0, 0), (1, 0), (2, 0)]
  expect places_and_counts([], 0).is_empty()
}

fn plain_lines(tones: [Tone], skirt: Hertz) -> List<Line> {
  var ripples = List<Size>(), lines = List<Line>()
  for at in 0..tones.size {
    var end = at
    while plain_strongest_near(tones, skirt, end) != end {
      end = plain_strongest_near(tones, skirt, end)
    }

    if end == at { lines.push(Line { place: at, ripples: 0 }) } else { ripples.push(end) }
  }

  lines.map(line => Line { ..line, ripples: ripples.count(end => end == line.place) })
}

test "the lines are those that come of following each ripple, a step at a time" (seed: u64) {
  var rng = random.new(seed)
  tones = any_tones(edit rng)
  for skirt in [0, 1, 3, 5, 8, 20, hertz.max_hertz] {
    expect lines_of(tones, skirt) == plain_lines(tones, skirt)
  }
}
