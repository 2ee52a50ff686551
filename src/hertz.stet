// Frequencies are whole hertz, so that sums and comparisons are exact. People read and write kHz.

// No radio comes near this. It leaves room to add a few frequencies in 64 bits.
pub const max_hertz = 1_000_000_000_000_000_000

pub type Hertz = Int where 0 <= it <= max_hertz
pub type PositiveHertz = Int where 1 <= it <= max_hertz

pub type Kilohertz = Decimal(3)

pub fn to_kilohertz(hertz: Int) -> Kilohertz { Kilohertz.units(hertz) }

expect to_kilohertz(32_768).text() == "32.768"
expect to_kilohertz(-5).text() == "-0.005"
