// A drift as the user gives it: "43" kHz, "20ppm" or "2%".
import ./hertz { PositiveHertz }

type Number = Decimal(3)
type Unit = kilohertz | ppm | percent

pub data Amount { thousandths: Thousandths, unit: Unit }
type Thousandths = Int where it >= 0

pub fn read(text: Str) -> Amount? {
  claim if result is some(amount) { spells(text, amount) }
  claim every amount: Amount {
    if spells(text, amount) { result == amount }
  }

  claim never panics

  if text.strip_suffix("ppm") is some(number) { return amount_of(number, :ppm) }
  if text.strip_suffix("%") is some(number) { return amount_of(number, :percent) }
  amount_of(text, :kilohertz)
}

fn amount_of(number: Str, unit: Unit) -> Amount? {
  Amount { thousandths: try Thousandths.of((try Number.read(number)).units), unit }
}

// Whether the text is this amount's number, followed by its unit.
spec fn spells(text: Str, amount: Amount) -> Bool {
  match amount.unit {
    :ppm => text.strip_suffix("ppm") is some(number) and is_exactly(number, amount)
    :percent => text.strip_suffix("%") is some(number) and is_exactly(number, amount)
    :kilohertz => not text.ends_with("ppm") and not text.ends_with("%") and is_exactly(text, amount)
  }
}

spec fn is_exactly(number: Str, amount: Amount) -> Bool {
  Number.read(number) is some(value) and value.units == amount.thousandths
}

// The drift of a carrier at this frequency, rounded up to whole hertz.
pub fn Amount.hertz(self, frequency: PositiveHertz) -> i128 {
  claim result >= 0 and @rounds_up_to(result, frequency)
  claim never panics

  share = i128(@thousandths) * i128(frequency)
  match @unit {
    :kilohertz => i128(@thousandths)
    :ppm => (share + 999_999_999) / 1_000_000_000
    :percent => (share + 99_999) / 100_000
  }
}

// Whether this is the least whole number of hertz that's no less than the amount.
pub spec fn Amount.rounds_up_to(self, hertz: Int, frequency: Int) -> Bool {
  match @unit {
    :kilohertz => hertz == @thousandths
    :ppm => (hertz - 1) * 1000 * 1_000_000 < @thousandths * frequency <= hertz * 1000 * 1_000_000
    :percent => (hertz - 1) * 1000 * 100 < @thousandths * frequency <= hertz * 1000 * 100
  }
}
