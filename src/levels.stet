// Tells a channel that's in use from one that has the same level in every sample.
import ./scanner { Channel }

// The first sample in which a channel has had each level, if it has so far.
pub data Levels { first_low: Int? = none, first_high: Int? = none }

pub spec fn are_levels_of(levels: Levels, trace: [u8], channel: Channel) -> Bool {
  is_first(levels.first_low, trace, channel, false)
    and is_first(levels.first_high, trace, channel, true)
}

spec fn is_first(first: Int?, trace: [u8], channel: Channel, level: Bool) -> Bool {
  at = first else return every n in 0..trace.size { has_bit(trace[n], channel) != level }
  0 <= at < trace.size
    and has_bit(trace[at], channel) == level
    and every n in 0..at { has_bit(trace[n], channel) != level }
}

// Looks at the piece of the trace that begins at `position`, but only for a level that's still
// missing. Any samples that were passed over must be repeats of the one before them.
pub inline fn Levels.add(edit self, samples: [u8], position: Size, channel: Channel) {
  claim every earlier: List<u8> {
    if earlier.size == position and are_levels_of(old self, earlier, channel) {
      are_levels_of(self, earlier + samples, channel)
    }
  }

  if @first_low is none and find_level(samples, channel, false) is some(at) {
    @first_low = position + at
  }

  if @first_high is none and find_level(samples, channel, true) is some(at) {
    @first_high = position + at
  }
}

simd fn find_level(samples: [u8], channel: Channel, level: Bool) -> Int? {
  claim is_first(result, samples, channel, level)

  bit = u8(1) << channel
  wanted = if level { bit } else { 0 }
  samples.find_where(sample => sample & bit == wanted)
}

// Returns the first sample whose level isn't the one that the channel began with.
pub fn Levels.first_change(self) -> Int? { max(try @first_low, try @first_high) }

// Repeating a trace's last sample adds no level.
pub proof fn holding_adds_no_level(levels: Levels, trace: [u8], count: Int, channel: Channel) {
  require are_levels_of(levels, trace, channel) and trace.size > 0 and count >= 0

  claim are_levels_of(levels, trace + repeated_byte(trace[trace.size - 1], count), channel)
}
