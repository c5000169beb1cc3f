// In these traces, a digit is a sample: 1 is the clock, 2 is the data, and 3 is both.
const digits = Setup { clock: 0, data: 1, gap: 3 }

// Scans a trace in pieces of the given sizes, and then all that's left.
fn frames_in(samples: [u8], setup: Setup, piece_sizes: [u8] = []) -> List<Frame> {
  var scanner = Scanner.new(setup), frames = List<Frame>(), at = 0
  for size in piece_sizes {
    end = min(at + size, samples.size)
    frames.append(scanner.scan(samples[at..end]))
    at = end
  }

  frames.append(scanner.scan(samples[at..]))
  if scanner.last_frame() is some(last) { frames.push(last) }
  frames
}

test "a clock that never moves gives no frames, and the first sample isn't an edge" {
  expect frames_in(each("", "0", "1", "0202", "1313"), digits) == []
}

test "the data is read at the first sample that shows the clock's new level" {
  expect frames_in("0310213", digits)
    == [Frame { start: 1, end: 5, first_edge: :rising, edge_count: 3, levels: 0b100 }]
}

test "a frame ends at a rest as long as the gap, whichever level the clock rests at" {
  expect frames_in("0110011", digits).map(frame => frame.edge_count) == [3]
  expect frames_in("01000100", digits).map(frame => (frame.start, frame.end)) == [(1, 2), (5, 6)]
  expect frames_in("01110", digits).map(frame => frame.first_edge) == [:rising, :falling]
}

test "only the two named channels matter" {
  expect frames_in([0x00, 0x5f, 0xa0, 0xff, 0x1b], Setup { clock: 7, data: 5, gap: 3 })
    == [Frame { start: 2, end: 4, first_edge: :rising, edge_count: 2, levels: 0b10 }]
}

test "where the trace is split into pieces makes no difference" (samples: [u8], piece_sizes: [u8]) {
  expect frames_in(samples, digits, piece_sizes) == frames_in(samples, digits)
}

test "the batched scan finds a lone edge anywhere in a block, or between blocks" {
  size = each(2, 64, 65, 66, 129, 150)
  at = each(1..size)
  expect frames_in(List.filled(at, u8(0)) + List.filled(size - at, u8(3)), digits)
    == [Frame { start: at, end: at, first_edge: :rising, edge_count: 1, levels: 1 }]
}

// Generated bytes seldom fill a block, so this stretches each of them into a run.
test "the batched scan agrees with the plain one" (runs: [(u8, u8)], setup: Setup) {
  samples = runs.flat_map(((sample, length)) => List.filled(length, sample))
  var batched = Scanner.new(setup), plain = Scanner.new(setup)
  expect batched.batched_scan(samples) == plain.plain_scan(samples)
  expect (batched.position, batched.previous, batched.current)
    == (plain.position, plain.previous, plain.current)
}
