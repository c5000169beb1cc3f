// Scans only as much of a trace as `--until` needs. A limit is the number of samples before its
// time.
//
// A frame that's under way at the limit is scanned to its end, since only then is it known to be
// whole. No later frame is begun, so every frame that the scanner finds is wanted.
import ./frame { Frame, edges_per_frame }
import ./scanner { Scanner }

// Returns how long the scanned trace has to be, unless another edge comes before then.
pub fn needed_size(scanner: Scanner, limit: Size) -> i128 {
  frame = scanner.last_frame() else return limit
  gap = i128(scanner.setup.gap)

  // A frame that outlasts this has too many edges, and its clock may never rest.
  latest_stop = limit + edges_per_frame * gap
  max(i128(limit), min(frame.end + gap, latest_stop))
}

// Whether the stop has come, once this many samples have been read and the needed ones scanned.
pub fn is_finished(scanner: Scanner, limit: Size?, read_size: Int) -> Bool {
  limit is some(size) and read_size > size and read_size >= needed_size(scanner, size)
}

// Scans what's needed of the trace's next piece, and returns the frames that a rest has now ended.
pub fn scan_needed(edit scanner: Scanner, samples: [u8], limit: Size?) -> List<Frame> {
  size = limit else return scanner.scan(samples)
  var frames = List<Frame>(), at: Size = 0
  loop {
    count = min(needed_size(scanner, size) - scanner.position, i128(samples.size - at))
    if count <= 0 { return frames }
    frames.append(scanner.scan(samples[at..at + Int(count)]))
    at += Int(count)
  }
}

// Returns the part of a piece that's before the limit, given how many samples came before the
// piece.
pub fn before_limit(samples: [u8], position: Size, limit: Size?) -> [u8] {
  size = limit else return samples
  samples.first_items(max(size - position, 0))
}
