// What the output has to say, byte for byte. Only claims use this, and it calls none of the code
// that they check.
import half { F16 }
import ./frame { Decoded }
import ./reading { has_nan_pattern }
import ./scanner { Setup }
import ./timing { Timebase, time_text }
import ./verdict { Verdict }
import ./waveform { ClockEdge, content_of, data_changes_in, each_edge_has_one_level }

// The whole output: a line for each burst of clock edges, in order, and nothing else.
pub spec fn listing_of(bursts: [[ClockEdge]], timebase: Timebase) -> [u8] {
  bursts.flat_map(burst => burst_line(burst, timebase))
}

// How many of those lines have a fault.
pub spec fn faults_in(bursts: [[ClockEdge]]) -> Int {
  bursts.count(burst => not is_number(content_of(burst)))
}

// The verdict on the bursts that get lines, and the samples that are checked for a dead data line.
pub spec fn verdict_on(bursts: [[ClockEdge]], samples: [u8], setup: Setup) -> Verdict {
  if bursts.is_empty() { return :no_frames }
  if not data_changes_in(samples, setup) { return :dead_data }
  if is_clean(bursts, setup) { :pass } else { :bad_frames }
}

// Whether there's at least one burst that counts toward the exit code, and each holds a number.
pub spec fn is_clean(bursts: [[ClockEdge]], setup: Setup) -> Bool {
  counted = if is_first_cut_by_start(bursts, setup) { bursts[1..] } else { bursts }
  counted.size > 0 and every burst in counted { is_number(content_of(burst)) }
}

// Whether the first burst may be short only because the trace began inside it.
spec fn is_first_cut_by_start(bursts: [[ClockEdge]], setup: Setup) -> Bool {
  bursts.first() is some(burst)
    and burst.size < 48
    and burst.first() is some(edge)
    and edge.at < setup.gap
}

// What must never go wrong for someone who trusts a pass. It has a reading, and the only line that
// may not be ok is the first, for too few edges.
pub proof fn a_pass_hides_no_fault(bursts: [[ClockEdge]], setup: Setup) {
  require is_clean(bursts, setup)

  claim bursts.last() is some(burst) and is_number(content_of(burst))
  claim every n in 0..bursts.size {
    is_number(content_of(bursts[n]))
      or (n == 0 and content_of(bursts[n]) is :broken(:too_few_edges))
  }

  each_edge_has_one_level(bursts[0])
}

spec fn burst_line(burst: [ClockEdge], timebase: Timebase) -> [u8] {
  first = burst.first() else return []
  line_text(first.at, burst.size, content_of(burst), timebase)
}

// The line for a frame that starts at this sample.
pub spec fn line_text(start: Int, edge_count: Int, content: Decoded, timebase: Timebase) -> [u8] {
  time_text(start, timebase)
    + "  "
    + mode_column(content)
    + "  "
    + bits_column(content)
    + "  "
    + value_column(content)
    + "  "
    + fault_column(content, edge_count)
    + "\n"
}

pub spec fn mode_column(content: Decoded) -> [u8] {
  :word(word) = content else return "-      "
  match word.mode {
    :rising => "rising "
    :falling => "falling"
    :shifted => "shifted"
  }
}

spec fn bits_column(content: Decoded) -> [u8] {
  :word(word) = content else return "-     "
  "0x" + hex_digits(word.bits / 256) + hex_digits(word.bits % 256)
}

// A NaN has a dash and no number, and so does a broken frame.
spec fn value_column(content: Decoded) -> [u8] {
  if content is :word(word) and not has_nan_pattern(word.bits) {
    "{F16.from_bits(word.bits)}".pad_start(15)
  } else {
    "              -"
  }
}

pub spec fn fault_column(content: Decoded, edge_count: Int) -> [u8] {
  match content {
    :word(word) => if has_nan_pattern(word.bits) { "sensor fault: NaN" } else { "ok" }
    :broken(:too_few_edges) => "broken: too few edges ({edge_count}, not 48)"
    :broken(:too_many_edges) => "broken: too many edges ({edge_count}, not 48)"
    :broken(:unknown_mode(status)) =>
      "broken: unknown clock mode (status 0x" + hex_digits(status) + ")"
  }
}

// A byte's two digits.
pub spec fn hex_digits(byte: Int) -> [u8] { [hex_digit(byte / 16), hex_digit(byte % 16)] }

spec fn hex_digit(n: Int) -> u8 {
  u8.wrap(if n < 10 { '0' + n } else { 'a' + n - 10 })
}

// Whether a frame holds a reading that can be used.
pub spec fn is_number(content: Decoded) -> Bool {
  content is :word(word) and not has_nan_pattern(word.bits)
}

// What must never go wrong for someone who reads a line, stated without its columns' definitions.
pub proof fn a_line_never_misleads(
  start: Int,
  edge_count: Int,
  content: Decoded,
  timebase: Timebase,
) {
  spec line = line_text(start, edge_count, content, timebase)
  spec after_time = line[time_text(start, timebase).size..]

  claim line.ends_with("ok\n") == is_number(content)

  // A broken frame shows no mode, no bits and no value.
  claim if content is :broken(_) {
    after_time.starts_with("  -        -                     -  broken: ")
  }

  // After its raw bits, a NaN shows nothing but a dash and the fault.
  claim if content is :word(word) and has_nan_pattern(word.bits) {
    after_time[17..] == "                -  sensor fault: NaN\n"
  }

  // The raw bits read back as the word.
  claim if content is :word(word) {
    after_time[11..13] == "0x" and value_of_digits(after_time[13..17], 16) == word.bits
  }
}
