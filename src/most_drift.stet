// The most that a combination of some carriers can drift, for each order.
//
// Pick any rate. Each multiple of a carrier drifts by at most that rate, plus whatever the
// carrier's drift is above it, and the bounds limit those excesses. Trying each carrier's drift as
// the rate gives the exact answer, which is to spend the order on the carriers that drift most.
import ./hertz { Hertz, max_hertz }
import ./mixing { Carrier, Order, drift_of, is_in_bounds, order_of, reach_of }

pub type MostDrift { total: Hertz, lines: List<Line> }

data Line { rate: Hertz, excess: Hertz }

pub spec fn MostDrift.covers(self, carriers: [Carrier]) -> Bool {
  @total == excess_of(carriers, 0)
    and every line in @lines { line.excess == excess_of(carriers, line.rate) }
}

spec fn excess_of(carriers: [Carrier], rate: Hertz) -> Int {
  claim 0 <= result <= reach_of(carriers)

  if carriers.size == 0 { return 0 }
  carriers[0].bound * max(carriers[0].drift - rate, 0) + excess_of(carriers[1..], rate)
}

pub fn MostDrift.new(carriers: [Carrier]) -> MostDrift {
  proved require reach_of(carriers) <= max_hertz
  claim result.covers(carriers)
  claim never panics

  var lines = List<Line>()
  for carrier in carriers {
    rate = carrier.drift
    if rate > 0 {
      lines.push(Line { rate, excess: excess_above(carriers, rate) })
    }
  }

  MostDrift { total: excess_above(carriers, 0), lines }
}

fn excess_above(carriers: [Carrier], rate: Hertz) -> Hertz {
  proved require reach_of(carriers) <= max_hertz
  claim result == excess_of(carriers, rate)
  claim never panics

  var excess: Hertz = 0
  for at, carrier in reverse carriers {
    invariant excess == excess_of(carriers[at..], rate)

    excess += carrier.bound * max(carrier.drift - rate, 0)
  }

  excess
}

pub fn MostDrift.at(self, order_left: Order) -> Hertz {
  claim result == @total or any line in @lines { result == order_left * line.rate + line.excess }
  claim never panics

  var least = @total
  for line in @lines {
    least = Int(min(i128(least), i128(order_left) * i128(line.rate) + i128(line.excess)))
  }

  least
}

pub proof fn drift_is_limited(
  most_drift: MostDrift,
  carriers: [Carrier],
  order_left: Order,
  combination: [Int],
) {
  require most_drift.covers(carriers), is_in_bounds(carriers, combination)
  require order_of(combination) <= order_left
  claim drift_of(carriers, combination) <= most_drift.at(order_left)

  // The most is the total or a point on one of the lines, and the drift is below each of those.
  is_below_line(carriers, 0, combination)
  prove every line in most_drift.lines {
    drift_of(carriers, combination) <= order_left * line.rate + line.excess
  } by {
    is_below_line(carriers, line.rate, combination)
  }
}

proof fn is_below_line(carriers: [Carrier], rate: Hertz, combination: [Int]) {
  require is_in_bounds(carriers, combination)
  claim drift_of(carriers, combination) <= order_of(combination) * rate + excess_of(carriers, rate)

  if carriers.size > 0 { is_below_line(carriers[1..], rate, combination[1..]) }
}
