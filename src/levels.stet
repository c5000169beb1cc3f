// Tells a channel that's in use from one that has the same level in every sample.
import ./scanner { Channel }

// The levels that a channel has had so far.
pub data Levels { has_been_low: Bool = false, has_been_high: Bool = false }

// Looks at the trace's next piece, but only for a level that's still missing.
pub simd fn Levels.add(edit self, samples: [u8], channel: Channel) {
  claim @has_been_low
    == (old @has_been_low or any sample in samples { not has_bit(sample, channel) })
  claim @has_been_high == (old @has_been_high or any sample in samples { has_bit(sample, channel) })

  bit = u8(1) << channel
  @has_been_low = @has_been_low or samples.any(sample => sample & bit == 0)
  @has_been_high = @has_been_high or samples.any(sample => sample & bit != 0)
}

pub fn Levels.has_changed(self) -> Bool { @has_been_low and @has_been_high }
