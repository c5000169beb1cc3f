// Converts between counts of samples and time.

pub type Rate = Int where it >= 1, "must be at least 1"  // In samples per second.

// Returns a sample's time since the first, in seconds, rounded down to the nanosecond.
pub fn seconds_at(sample: Size, rate: Rate) -> Text {
  nanoseconds = Int(i128(sample % rate) * 1_000_000_000 / rate)
  "{sample / rate}.{nanoseconds.zero_pad(9)}"
}

// Returns the fewest samples that last as long as the duration, or none if they're too many to
// count.
pub fn samples_in(duration: Duration, rate: Rate) -> Int? {
  duration.micros().mul_div(rate, 1_000_000, :ceiling)
}

expect seconds_at(0, 1) == "0.000000000"
expect seconds_at(120, 1_000_000) == "0.000120000"
expect seconds_at(48_000_001, 24_000_000) == "2.000000041"
expect seconds_at((1 << 56) - 1, 1 << 56) == "0.999999999"

expect samples_in(100us, 1_000_000) == 100
expect samples_in(100us, 1_000_001) == 101
expect samples_in(1000h, Int.max_value()) is none
