import ./scanner { Setup }

// In these traces, a digit is a sample, and 1 is the clock.
const digits = Setup { clock: 0, data: 1, gap: 3 }

// Each frame's start and number of edges, and how many samples had been read at the stop.
data Outcome { frames: List<(Int, Int)>, stop: Int? }

fn scan_in_pieces(trace: [u8], limit: Size?, piece_size: Int) -> Outcome {
  var scanner = Scanner.new(digits), frames = List<Frame>(), read_size = 0, stop: Int? = none
  for piece in trace.chunks(piece_size) {
    frames.append(scan_needed(edit scanner, piece, limit))
    read_size += piece.size
    if is_finished(scanner, limit, read_size) {
      stop = read_size
      break
    }
  }

  if scanner.last_frame() is some(last) { frames.push(last) }
  Outcome { frames: frames.map(frame => (Int(frame.start), Int(frame.edge_count))), stop }
}

// Scans a sample at a time, and checks that larger pieces give the same frames.
fn outcome_of(trace: [u8], limit: Size?) -> Outcome {
  outcome = scan_in_pieces(trace, limit, 1)
  for size in 2..=trace.size {
    expect scan_in_pieces(trace, limit, size).frames == outcome.frames
  }

  outcome
}

test "in a rest, the stop is the first sample that isn't before the limit" {
  expect outcome_of("0100000100", 0) == Outcome { frames: [], stop: 1 }
  expect outcome_of("0100000100", 1) == Outcome { frames: [], stop: 2 }
  expect outcome_of("0100000100", 5) == Outcome { frames: [(1, 2)], stop: 6 }
  expect outcome_of("0100000100", 7) == Outcome { frames: [(1, 2)], stop: 8 }
}

test "a frame that's under way is scanned until its rest is complete, and the next isn't begun" {
  expect outcome_of("0110011101", each(2..8)) == Outcome { frames: [(1, 3)], stop: 8 }
}

test "a trace that ends before the stop keeps its last frame" {
  expect outcome_of("010001", each(6, 100, none))
    == Outcome { frames: [(1, 2), (5, 1)], stop: none }
}

test "the slowest whole frame is scanned to its end, and so is an edge too many" {
  slowest = "0" + "1100".repeat(24)
  expect outcome_of(slowest + "0000", 2) == Outcome { frames: [(1, 48)], stop: 98 }
  expect outcome_of(slowest + "1111", 2) == Outcome { frames: [(1, 49)], stop: 100 }
}

test "a clock that never rests is followed for 48 gaps" {
  expect outcome_of("01".repeat(100), 10) == Outcome { frames: [(1, 153)], stop: 154 }
}

test "the longest gap and the latest limit don't overflow" {
  var scanner = Scanner.new(Setup { ..digits, gap: Int.max_value() })
  limit: Size = each(2, 1 << 56)
  expect scan_needed(edit scanner, "0101", limit) == []
  expect scanner.position == 4 and not is_finished(scanner, limit, 4)
}
