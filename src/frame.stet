// The sensor's protocol: which of a frame's clock edges carry its status byte and its word.
//
// A frame has 24 clock pulses, each with a rising and a falling edge. The first 8 carry the status
// byte and the other 16 the word, both most significant bit first.

const status_bits = 8
const word_bits = 16
pub const edges_per_frame = 2 * (status_bits + word_bits)

pub type Edge = rising | falling
pub type Mode = rising | falling | shifted

// A burst of clock edges between two rests, as it was captured.
pub data Frame {
  start: Size,       // The sample that has its first edge.
  end: Size,         // The sample that has its last edge.
  first_edge: Edge,  // The edges alternate from this one.
  edge_count: Size,
  levels: u64,  // The data level at each of the last 64 edges, with the latest in bit 0.
}

pub data Word { mode: Mode, bits: u16 }
pub type Broken = too_few_edges | too_many_edges | unknown_mode(status: u8)
pub type Decoded = word(Word) | broken(Broken)

type Pulse = Int where 0 <= it < status_bits + word_bits

// The edge on which a mode samples each bit of the word. Bit 0 is the first that's sent.
table sampling_edge(mode: Mode, bit: Int) -> Edge {
  :rising  | _ => :rising
  :falling | _ => :falling
  :shifted | 0 => :falling
  :shifted | _ => :rising
}

fn mode_of(status: u8) -> Mode? {
  match status & 0b11 {
    0 => :rising
    1 => :falling
    2 => :shifted
    else => none
  }
}

pub fn Frame.decode(self) -> Decoded {
  claim (result == :broken(:too_few_edges)) == (@edge_count < 48)
  claim (result == :broken(:too_many_edges)) == (@edge_count > 48)

  if @edge_count < edges_per_frame { return :broken(:too_few_edges) }
  if @edge_count > edges_per_frame { return :broken(:too_many_edges) }
  status = @status()
  mode = mode_of(status) else return :broken(:unknown_mode(status))
  :word(Word { mode, bits: @word(mode) })
}

// The mode isn't known until the status byte has been read, so that's always on rising edges.
fn Frame.status(self) -> u8 {
  claim every pulse in 0..8 { has_bit(result, 7 - pulse) == (@level(pulse, :rising) == 1) }

  var status = u8(0)
  for pulse in 0..status_bits { status = (status <<% 1) | @level(pulse, :rising) }
  status
}

fn Frame.word(self, mode: Mode) -> u16 {
  claim every bit in 0..16 {
    has_bit(result, 15 - bit) == (@level(8 + bit, sampling_edge(mode, bit)) == 1)
  }

  var word = u16(0)
  for bit in 0..word_bits {
    word = (word <<% 1) | @level(status_bits + bit, sampling_edge(mode, bit))
  }

  word
}

// Returns the data level, 0 or 1, at one edge of a pulse in a whole frame.
fn Frame.level(self, pulse: Pulse, edge: Edge) -> u8 {
  claim result == Int(has_bit(@levels, 47 - 2 * pulse - Int(edge != @first_edge)))

  edges_before = 2 * pulse + Int(edge != @first_edge)
  u8((@levels >> (edges_per_frame - 1 - edges_before)) & 1)
}
