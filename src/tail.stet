// What the search knows about the carriers that come after the one that it's choosing for. It uses
// that to skip a coefficient that leaves them something they can't make up.
import ./hertz { Hertz }
import ./mixing { Bound, Mixer }

pub type Tail {
  tolerance: Hertz,
  reach: Hertz,    // the highest frequency of any combination
  largest: Hertz,  // the highest carrier
}

// Returns a tail for each carrier, which describes those after it.
pub fn tails_of(mixer: Mixer) -> List<Tail> {
  var tails = List<Tail>()
  var tail = Tail { tolerance: mixer.limits.tolerance, reach: 0, largest: 0 }
  for carrier in reverse mixer.carriers {
    tails.push(tail)
    tail.reach += mixer.limits.max_coefficient * carrier
    tail.largest = max(tail.largest, carrier)
  }

  tails.reverse()
  tails
}

// No combination up to max_order fits a target that's further than this from 0 Hz.
pub fn Tail.furthest_target(self, max_order: Bound) -> Int {
  @tolerance + Int(min(i128(@reach), i128(max_order) * i128(@largest)))
}

// Returns false only if no combination up to max_order fits the target.
pub fn Tail.may_fit(self, target: Int, max_order: Bound) -> Bool {
  target.abs() <= @furthest_target(max_order)
}
