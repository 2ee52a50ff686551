// Carriers that are all multiples of one spacing only combine into multiples of it. That rules out
// most targets at once, however large the bound is.
import ./hertz { Hertz, PositiveHertz, max_hertz }
import ./mixing { Carrier, frequency_of, is_in_bounds, magnitude }

// Whether the carrier only ever adds multiples of the spacing to a combination. One that's off the
// others' spacing is called odd.
pub fn is_on_spacing(carrier: Carrier, spacing: Hertz) -> Bool {
  carrier.bound == 0 or (spacing > 0 and carrier.frequency % spacing == 0)
}

// The spacing of no carriers is 0, and those whose bound is 0 don't count.
pub spec fn is_spacing_of(spacing: Hertz, carriers: [Carrier]) -> Bool {
  every carrier in carriers { is_on_spacing(carrier, spacing) }
}

// Given the spacing of all of these carriers but the first, returns the spacing of all of them.
pub fn narrowed_spacing(spacing: Hertz, carriers: [Carrier]) -> Hertz {
  proved require carriers.size > 0 and is_spacing_of(spacing, carriers[1..])
  claim is_spacing_of(result, carriers)
  claim never panics

  if carriers[0].bound == 0 { spacing } else { spacing.gcd(carriers[0].frequency) }
}

// Whether the target is within the window of a multiple of the spacing.
pub fn is_near_multiple(target: Int, spacing: Hertz, window: Int) -> Bool {
  proved require window >= 0

  if spacing == 0 { return -window <= target <= window }

  above = target.floor_mod(spacing)
  above <= window or spacing - above <= window
}

pub proof fn fit_is_near(
  spacing: Hertz,
  carriers: [Carrier],
  target: Int,
  window: Int,
  combination: [Int],
) {
  require is_spacing_of(spacing, carriers), is_in_bounds(carriers, combination)
  require magnitude(target) <= 3 * max_hertz, 0 <= window <= 4 * max_hertz
  require magnitude(frequency_of(carriers, combination) - target) <= window
  claim is_near_multiple(target, spacing, window)

  if spacing > 0 { lands_on_multiple(spacing, carriers, combination) }
}

// Which multiple of the spacing a combination lands on.
pub spec fn multiple_of(spacing: PositiveHertz, carriers: [Carrier], combination: [Int]) -> Int {
  if carriers.size == 0 or combination.size == 0 { return 0 }
  combination[0] * (carriers[0].frequency / spacing)
    + multiple_of(spacing, carriers[1..], combination[1..])
}

pub proof fn lands_on_multiple(spacing: PositiveHertz, carriers: [Carrier], combination: [Int]) {
  require is_spacing_of(spacing, carriers), is_in_bounds(carriers, combination)
  claim frequency_of(carriers, combination) == multiple_of(spacing, carriers, combination) * spacing

  if carriers.size > 0 and combination.size > 0 {
    lands_on_multiple(spacing, carriers[1..], combination[1..])
  }
}

expect is_near_multiple(2005, 1000, 5) and is_near_multiple(-2005, 1000, 5)
expect is_near_multiple(1995, 1000, 5)
expect not is_near_multiple(2006, 1000, 5) and not is_near_multiple(-1994, 1000, 5)
expect is_near_multiple(-5, 0, 5) and not is_near_multiple(6, 0, 5)
