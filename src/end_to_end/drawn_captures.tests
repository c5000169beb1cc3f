// Draws captures at random, for the tests that compare the command with a model or with itself.
import random
import ../scanner { Channel }
import ./traces { in_seconds }

// One burst of clock edges, and the rest after it. Most are whole frames.
pub data Burst { length: Length, rest: u8 }

pub type Length = whole | one_short | one_over | other(u8)

pub fn Burst.edge_count(self) -> Int {
  match @length {
    :whole => 48
    :one_short => 47
    :one_over => 49
    :other(count) => Int(count) + 1
  }
}

// A drawn capture, as CSV and as the raw trace that it stands for.
pub data Capture {
  clock: Channel,
  data: Channel,
  rows: List<Text> = [],
  samples: List<u8> = [],
  row_ends: List<Size> = [],  // How many samples there are, up to and including each row's.
}

pub fn Capture.options(self) -> Text { "--gap 1us --clock {@clock} --data {@data}" }

// The gap is 1,000 samples, and each rest is within two samples of that. Some rows change nothing,
// the data is noise, and times have digits that are rounded away.
pub fn draw_capture(bursts: [Burst], start: Int, edit rng: random.Rng) -> Capture {
  clock_channel = rng.below(8)
  data_channel = (clock_channel + 1 + rng.below(7)) % 8
  clock_bit = u8(1) << clock_channel
  var steps: List<(Int, Bool)> = [(0, false)]  // The wait before each row, and if it's an edge.
  for burst in bursts {
    for edge in 0..burst.edge_count() {
      wait = if edge == 0 { 998 + Int(burst.rest) % 5 } else { 1 + rng.below(4) }
      early = rng.below(min(wait, 3))
      if early > 0 {
        steps.extend([(wait - early, false), (early, true)])
      } else {
        steps.push((wait, true))
      }
    }
  }

  var capture = Capture { clock: clock_channel, data: data_channel }
  for (wait, is_edge) in steps {
    held = capture.samples.last() else u8(rng.below(256))
    sample = (u8(rng.below(256)) & ~clock_bit) | ((if is_edge { ~held } else { held }) & clock_bit)
    capture.samples.grow_by(max(wait - 1, 0), held)

    time = start + capture.samples.size
    text = if time < 0 { "-" + in_seconds(-time - 1) + "5" } else { in_seconds(time) + "5" }
    levels = List.filled_by(8, channel => "{(sample >> channel) & 1}")
    capture.rows.push("{text},{levels.join(",")}\n")
    capture.samples.push(sample)
    capture.row_ends.push(capture.samples.size)
  }

  capture
}

// Moves the times in a raw trace's listing.
pub fn moved_by(start: Int, listing: Str) -> Text {
  listing.lines()
    .map(line => {
      nanoseconds = line[..11].replace(".", "").to_int() else panic("a line begins with its time")
      "{in_seconds(start + nanoseconds)}{line[11..]}\n"
    })
    .join("")
}
