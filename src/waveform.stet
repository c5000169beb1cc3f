// What a waveform means, in terms of its clock edges. Only claims use this, and it calls none of
// the code that they check.
import ./frame { Decoded, Edge, Frame, Mode, Word }
import ./scanner { Setup }

pub spec data ClockEdge { at: Int, direction: Edge, level: Bool }

// The clock edge at a trace's last sample, if it has one.
pub spec fn last_edge(trace: [u8], setup: Setup) -> ClockEdge? {
  if trace.size < 2 { return none }
  at = trace.size - 1
  clock = has_bit(trace[at], setup.clock)
  if clock == has_bit(trace[at - 1], setup.clock) { return none }
  ClockEdge {
    at,
    direction: if clock { :rising } else { :falling },
    level: has_bit(trace[at], setup.data),
  }
}

// Whether the data is high in some sample of a trace, and low in another.
pub spec fn data_changes_in(trace: [u8], setup: Setup) -> Bool {
  (any sample in trace { has_bit(sample, setup.data) })
    and (any sample in trace { not has_bit(sample, setup.data) })
}

// All of a trace's clock edges, in order, split wherever the clock rests for the gap.
pub spec fn bursts_in(trace: [u8], setup: Setup) -> [[ClockEdge]] {
  if trace.is_empty() { return [] }
  earlier = bursts_in(trace[..trace.size - 1], setup)
  edge = last_edge(trace, setup) else return earlier
  if earlier.last() is some(burst)
      and burst.last() is some(latest)
      and edge.at - latest.at < setup.gap {
    earlier[..earlier.size - 1] + [burst + [edge]]
  } else {
    earlier + [[edge]]
  }
}

// The bursts that a rest has ended. If more of the trace is still to come, only these are certain.
pub spec fn ended_bursts_in(trace: [u8], setup: Setup) -> [[ClockEdge]] {
  bursts = bursts_in(trace, setup)
  if bursts.last() is some(burst)
      and burst.last() is some(latest)
      and trace.size - latest.at < setup.gap {
    bursts[..bursts.size - 1]
  } else {
    bursts
  }
}

// Whatever comes later in a trace, it doesn't change a burst that has ended.
pub proof fn ended_bursts_stay(trace: [u8], size: Int, setup: Setup) {
  require 0 <= size <= trace.size
  decreases trace.size

  claim ended_bursts_in(trace[..size], setup).is_prefix_of(ended_bursts_in(trace, setup))
  claim ended_bursts_in(trace[..size], setup).is_prefix_of(bursts_in(trace, setup))

  if size < trace.size { ended_bursts_stay(trace[..trace.size - 1], size, setup) }
}

// Repeating a trace's last sample adds no edge.
pub proof fn holding_adds_no_edge(trace: [u8], count: Int, setup: Setup) {
  require trace.size > 0 and count >= 0
  decreases count

  claim bursts_in(trace + repeated_byte(trace[trace.size - 1], count), setup)
    == bursts_in(trace, setup)

  if count > 0 { holding_adds_no_edge(trace, count - 1, setup) }
}

// Whether each burst has exactly one frame, in order.
pub spec fn records_all(frames: [Frame], bursts: [[ClockEdge]]) -> Bool {
  frames.size == bursts.size and every n in 0..frames.size { records(frames[n], bursts[n]) }
}

// Whether a frame is a true record of a burst of edges.
pub spec fn records(frame: Frame, burst: [ClockEdge]) -> Bool {
  burst.size >= 1
    and frame.edge_count == burst.size
    and frame.start == burst[0].at
    and frame.end == burst[burst.size - 1].at
    and every n in 0..burst.size { (burst[n].direction == frame.first_edge) == (n % 2 == 0) }
    and every age in 0..min(burst.size, 64) {
      has_bit(frame.levels, age) == burst[burst.size - 1 - age].level
    }
}

// The data levels at a burst's rising edges, or at its falling ones, in order.
pub spec fn levels_at(burst: [ClockEdge], direction: Edge) -> [Bool] {
  last = burst.last() else return []
  earlier = levels_at(burst[..burst.size - 1], direction)
  if last.direction == direction { earlier + [last.level] } else { earlier }
}

pub proof fn each_edge_has_one_level(burst: [ClockEdge]) {
  decreases burst.size

  claim levels_at(burst, :rising).size + levels_at(burst, :falling).size == burst.size

  if burst.size > 0 { each_edge_has_one_level(burst[..burst.size - 1]) }
}

// The mode that's in the last two bits of a whole frame's status byte.
pub spec fn mode_sent(burst: [ClockEdge]) -> Mode? {
  rising = levels_at(burst, :rising)
  if rising.size < 8 { return none }
  match (rising[6], rising[7]) {
    (false, false) => :rising
    (false, true) => :falling
    (true, false) => :shifted
    (true, true) => none
  }
}

// Whether a word has the mode that a burst's status byte sets, and the 16 levels that it dictates.
pub spec fn carries(burst: [ClockEdge], word: Word) -> Bool {
  rising = levels_at(burst, :rising)
  falling = levels_at(burst, :falling)
  rising.size == 24 and falling.size == 24 and mode_sent(burst) == word.mode and every n in 0..16 {
    has_bit(word.bits, 15 - n) == match word.mode {
      :rising => rising[8 + n]
      :falling => falling[8 + n]
      :shifted => if n == 0 { falling[8] } else { rising[8 + n] }
    }
  }
}

// The number that some levels spell, most significant bit first.
spec fn number_from(levels: [Bool]) -> Int {
  last = levels.last() else return 0
  2 * number_from(levels[..levels.size - 1]) + Int(last)
}

// What a burst holds: a word, or the reason that it has none.
pub spec fn content_of(burst: [ClockEdge]) -> Decoded {
  rising = levels_at(burst, :rising)
  falling = levels_at(burst, :falling)
  if burst.size > 48 { return :broken(:too_many_edges) }
  if rising.size < 24 or falling.size < 24 { return :broken(:too_few_edges) }

  mode = mode_sent(burst) else return :broken(:unknown_mode(u8.wrap(number_from(rising[..8]))))
  levels = match mode {
    :rising => rising[8..]
    :falling => falling[8..]
    :shifted => [falling[8]] + rising[9..]
  }

  :word(Word { mode, bits: u16.wrap(number_from(levels)) })
}

// A number is the one that its bits spell.
proof fn bits_spell(number: u16, levels: [Bool]) {
  require levels.size <= 16 and number < 1 << levels.size
  require every n in 0..levels.size { has_bit(number, levels.size - 1 - n) == levels[n] }
  decreases levels.size

  claim number_from(levels) == number

  if levels.size > 0 { bits_spell(number / 2, levels[..levels.size - 1]) }
}

// Edges alternate, so those in one direction are every other one.
proof fn every_other_edge(burst: [ClockEdge], first: Edge, direction: Edge) {
  require every n in 0..burst.size { (burst[n].direction == first) == (n % 2 == 0) }

  spec offset = if direction == first { 0 } else { 1 }
  claim levels_at(burst, direction).size == (burst.size + 1 - offset) / 2
  claim every pulse in 0..levels_at(burst, direction).size {
    levels_at(burst, direction)[pulse] == burst[2 * pulse + offset].level
  }

  if burst.size > 0 { every_other_edge(burst[..burst.size - 1], first, direction) }
}

// A frame gives a word exactly when its burst has 48 edges and a known mode, and that word's bits
// are the data levels at the edges that the mode dictates, in order.
pub proof fn decoding_follows_the_edges(frame: Frame, burst: [ClockEdge]) {
  require records(frame, burst)

  claim (frame.decode() is :word(_)) == (burst.size == 48 and mode_sent(burst) is not none)
  claim if frame.decode() is :word(word) { carries(burst, word) }

  every_other_edge(burst, frame.first_edge, :rising)
  every_other_edge(burst, frame.first_edge, :falling)
}

// Decoding a frame gives just what its burst holds.
pub proof fn decoding_gives_the_content(frame: Frame, burst: [ClockEdge]) {
  require records(frame, burst)

  claim frame.decode() == content_of(burst)

  spec rising = levels_at(burst, :rising)
  spec falling = levels_at(burst, :falling)
  every_other_edge(burst, frame.first_edge, :rising)
  every_other_edge(burst, frame.first_edge, :falling)
  decoding_follows_the_edges(frame, burst)
  match frame.decode() {
    :word(word) => match word.mode {
      :rising => bits_spell(word.bits, rising[8..])
      :falling => bits_spell(word.bits, falling[8..])
      :shifted => bits_spell(word.bits, [falling[8]] + rising[9..])
    }
    :broken(:unknown_mode(status)) => bits_spell(status, rising[..8])
    :broken(_) => {}
  }
}
