// Scans only as much of a trace as `--until` needs. Throughout the program, `until` is the option's
// time, and the limit is the number of samples before it. `samples_before` turns one into the
// other.
//
// A frame that's under way at the limit is scanned to its end, since only then is it known to be
// whole. No later frame is begun, so every frame that the scanner finds is wanted.
import ./frame { Frame, edges_per_frame }
import ./scanner { Scanner, Setup }
import ./wanted {
  has_stop, is_all_wanted, nothing_is_left_out, safe_samples_are_wanted, safe_size,
  the_rest_is_unwanted, wanted_bursts,
}
import ./waveform { bursts_in, ended_bursts_in, records_all }

// Whether just the wanted bursts of a trace have been scanned, and all of it until the stop.
pub spec fn follows(scanned: [u8], trace: [u8], setup: Setup, maybe_limit: Size?) -> Bool {
  is_all_wanted(scanned, setup, maybe_limit)
    and bursts_in(scanned, setup) == wanted_bursts(trace, setup, maybe_limit)
    and scanned.size <= trace.size
    and (scanned == trace or has_stop(trace, setup, maybe_limit))
    and if maybe_limit is some(limit) {
      has_stop(trace, setup, maybe_limit)
        == (trace.size > limit and trace.size >= safe_size(scanned, setup, limit))
    }
}

// Returns how long the scanned trace has to be, unless another edge comes before then.
fn needed_size(scanner: Scanner, limit: Size) -> i128 {
  claim result >= limit
  claim max(result, scanner.seen.size)
    == max(safe_size(scanner.seen, scanner.setup, limit), scanner.seen.size)

  frame = scanner.last_frame() else return limit
  gap = i128(scanner.setup.gap)

  // A frame that outlasts this has too many edges, and its clock may never rest.
  latest_stop = limit + edges_per_frame * gap
  max(i128(limit), min(frame.end + gap, latest_stop))
}

// Whether a sample has to be scanned, if the clock holds still until then.
pub fn is_needed(scanner: Scanner, maybe_limit: Size?, at: Size) -> Bool {
  claim if at >= scanner.seen.size {
    result
      == if maybe_limit is some(limit) {
        at < safe_size(scanner.seen, scanner.setup, limit)
      } else {
        true
      }
  }

  limit = maybe_limit else return true
  at < limit or at < needed_size(scanner, limit)
}

// Whether the stop has come, once this many samples have been read and the needed ones scanned.
pub fn is_finished(scanner: Scanner, maybe_limit: Size?, read_size: Int) -> Bool {
  claim if read_size >= scanner.seen.size {
    result
      == (maybe_limit is some(limit)
        and read_size > limit
        and read_size >= safe_size(scanner.seen, scanner.setup, limit))
  }

  maybe_limit is some(limit) and read_size > limit and read_size >= needed_size(scanner, limit)
}

// Scans what's needed of the trace's next piece, and returns the frames that a rest has now ended.
pub fn scan_needed(edit scanner: Scanner, samples: [u8], maybe_limit: Size?) -> List<Frame> {
  proved require is_all_wanted(scanner.seen, scanner.setup, maybe_limit)
  proved require records_all(scanner.returned, ended_bursts_in(scanner.seen, scanner.setup))
  spec trace = old scanner.seen + samples
  claim scanner.setup == old scanner.setup and scanner.returned == old scanner.returned + result
  claim records_all(scanner.returned, ended_bursts_in(scanner.seen, scanner.setup))
  claim follows(scanner.seen, trace, scanner.setup, maybe_limit)

  limit = maybe_limit else return scanner.scan(samples)
  var frames = List<Frame>(), at: Size = 0
  loop {
    invariant at <= samples.size and scanner.seen == old scanner.seen + samples[..at]

    // Each piece is too short for a later frame to begin in it.
    invariant is_all_wanted(scanner.seen, scanner.setup, maybe_limit)

    count = min(needed_size(scanner, limit) - scanner.position, i128(samples.size - at))
    if count <= 0 { break }
    piece = samples[at..at + Int(count)]
    proof safe_samples_are_wanted(scanner.seen, scanner.seen + piece, scanner.setup, limit)
    frames.append(scanner.scan(piece))
    at += piece.size
  }

  proof nothing_is_left_out(scanner.seen, scanner.setup, maybe_limit)
  proof if at < samples.size {
    the_rest_is_unwanted(scanner.seen, trace, scanner.setup, limit)
  }

  frames
}
