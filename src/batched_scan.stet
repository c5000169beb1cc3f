// The fast scan, which finds a block's edges at once and then jumps from each to the next.
part of scanner

const block_size = 64

// Scans the trace's next piece, and returns the frames that are now complete.
pub simd fn Scanner.scan(edit self, samples: [u8]) -> List<Frame> {
  tested claim same as Scanner.plain_scan

  var complete = List<Frame>(), current = @current
  if samples.is_empty() { return complete }

  // The first sample's neighbor is in the piece before this one.
  setup = @setup
  if @previous is some(before)
      and is_high(before, setup.clock) != is_high(samples[0], setup.clock) {
    add_edge(edit current, edit complete, setup, @position, samples[0])
  }

  var block: Size = 1
  while block < samples.size {
    var edges = edges_in_block(samples, block, setup.clock)
    while edges != 0 {
      i = block + masks.first_set_bit(edges)
      add_edge(edit current, edit complete, setup, @position + i, samples[i])
      edges = masks.clear_first_set_bit(edges)
    }

    block = min(block + block_size, samples.size)
  }

  @position += samples.size
  @previous = samples[samples.size - 1]
  @current = current
  complete
}

// Returns a mask of the block's samples that have a clock edge. The last block may be short.
inline fn edges_in_block(samples: [u8], block: Size, clock: Channel) -> u64 {
  require 1 <= block < samples.size

  clock_bit = u8(1) << clock
  if samples.size - block >= block_size {
    masks.bitmask_x64(k => (samples[block + k - 1] ^ samples[block + k]) & clock_bit != 0)
  } else {
    masks.bitmask_x64(k => {
      block + k < samples.size and (samples[block + k - 1] ^ samples[block + k]) & clock_bit != 0
    })
  }
}
