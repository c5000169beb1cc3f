// Reads one row of a CSV export: a time, and then a field for each channel.
import ./csv_format { bit_in, row_in }
import ./csv_time { parse_time }
import ./scanner { Channel, Setup }
import ./timing { Timestamp }

pub const max_line_bytes = 4096  // Before the line's ending.

pub data Row {
  time: Timestamp,
  sample: u8,  // As in a raw trace, with only the clock's and the data's bits filled in.
}

// What makes a line bad.
pub type Problem =
  | too_long
  | wrong_field_count(found: Int, expected: Int)
  | bad_time
  | time_not_later
  | missing_channel(Channel)
  | bad_level(Channel)

Problem is Shown {
  fn text(self) -> LogLine {
    match self {
      :too_long => "it has more than {max_line_bytes} bytes"
      :wrong_field_count(found, expected) =>
        "the first row has {expected} fields, and this one has {found}"
      :bad_time => "the time must be in seconds, such as -0.25, with 1 to 7 digits before any point"
      :time_not_later => "the time must be later than the previous row's, in whole nanoseconds"
      :missing_channel(channel) => "there's no field for channel {channel}"
      :bad_level(channel) => "channel {channel} must be 0 or 1"
    }
  }
}

pub fn count_fields(line: [u8]) -> Int {
  claim result == line.parts(',').size

  line.split(',').count()
}

// Reads a row that must have this many fields, and come after the previous row's time.
pub fn parse_row(line: [u8], setup: Setup, field_count: Int, previous: Timestamp?) -> Row {
  claim succeeds == (row_in(line, setup, field_count, previous) is not none)
  claim if succeeds { result == row_in(line, setup, field_count, previous) }

  found = count_fields(line)
  if found != field_count { fail Problem.wrong_field_count(found, field_count) }

  time = parse_time(line.cut(',').0.trim_chars(" ")) else fail Problem.bad_time
  if previous is some(earlier) and time <= earlier { fail Problem.time_not_later }

  Row { time, sample: channel_bit(line, setup.clock) | channel_bit(line, setup.data) }
}

// Returns a channel's level, in its place in a sample.
fn channel_bit(line: [u8], channel: Channel) -> u8 {
  claim succeeds == (bit_in(line.parts(','), channel) is not none)
  claim if succeeds { result == bit_in(line.parts(','), channel) }

  field = line.split(',').get(channel + 1) else fail Problem.missing_channel(channel)
  match field.trim_chars(" ") {
    ['0'] => 0
    ['1'] => u8(1) << channel
    else => fail Problem.bad_level(channel)
  }
}
