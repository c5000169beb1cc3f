// The fast scan, which finds a block's edges at once and then jumps from each to the next.
part of scanner

const block_size = 64

simd fn Scanner.batched_scan(edit self, samples: [u8]) -> List<Frame> {
  require @position + samples.size <= max_samples
  claim same as Scanner.plain_scan

  var complete = List<Frame>(), current = @current
  if samples.is_empty() { return complete }

  // The first sample's neighbor is in the piece before this one.
  setup = @setup
  if @previous is some(before)
      and is_high(before, setup.clock) != is_high(samples[0], setup.clock) {
    add_edge(edit current, edit complete, setup, @position, samples[0])
  }

  prove every n in 1..samples.size + 1 { Scanner.plain_scan.after(n).previous == samples[n - 1] }

  var block: Size = 1
  while block < samples.size {
    invariant 1 <= block <= samples.size
    invariant current == Scanner.plain_scan.after(block).current
    invariant complete == Scanner.plain_scan.after(block).complete

    end = min(block + block_size, samples.size)
    var edges = edges_in_block(samples, block, setup.clock)
    spec var done = block  // How many samples the plain scan has looked at, in the same state.
    while edges != 0 {
      invariant block <= done <= end
      invariant every k in 0..block_size {
        has_bit(edges, k) == (done <= block + k and is_edge(samples, block + k, setup.clock))
      }

      invariant current == Scanner.plain_scan.after(done).current
      invariant complete == Scanner.plain_scan.after(done).complete

      i = block + masks.first_set_bit(edges)

      // The plain scan changes nothing at the samples that are jumped over.
      prove every n in done..i { not is_edge(samples, n, setup.clock) }
      prove every n in done..i + 1 {
        current == Scanner.plain_scan.after(n).current
          and complete == Scanner.plain_scan.after(n).complete
      }

      prove is_edge(samples, i, setup.clock) and Scanner.plain_scan.reaches(i + 1)
      add_edge(edit current, edit complete, setup, @position + i, samples[i])
      edges = masks.clear_first_set_bit(edges)
      spec done = i + 1
    }

    // Nor does it after the block's last edge.
    prove every n in done..end { not is_edge(samples, n, setup.clock) }
    prove every n in done..end + 1 {
      current == Scanner.plain_scan.after(n).current
        and complete == Scanner.plain_scan.after(n).complete
    }

    block = end
  }

  @position += samples.size
  @previous = samples[samples.size - 1]
  @current = current
  @seen = proof_only(@seen + samples)
  @returned = proof_only(@returned + complete)
  complete
}

// Returns a mask of the block's samples that have a clock edge. The last block may be short.
inline fn edges_in_block(samples: [u8], block: Size, clock: Channel) -> u64 {
  require 1 <= block < samples.size
  claim every k in 0..block_size { has_bit(result, k) == is_edge(samples, block + k, clock) }

  clock_bit = u8(1) << clock
  if samples.size - block >= block_size {
    masks.bitmask_x64(k => (samples[block + k - 1] ^ samples[block + k]) & clock_bit != 0)
  } else {
    masks.bitmask_x64(k => {
      block + k < samples.size and (samples[block + k - 1] ^ samples[block + k]) & clock_bit != 0
    })
  }
}

spec fn is_edge(samples: [u8], at: Int, clock: Channel) -> Bool {
  1 <= at < samples.size and is_high(samples[at - 1], clock) != is_high(samples[at], clock)
}
