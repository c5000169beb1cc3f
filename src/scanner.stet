// Finds the clock's edges in a trace, and groups them into frames.
//
// A trace has a byte for each sample, with a bit for each of the analyzer's channels. An edge is at
// the first sample that shows the clock's new level.
part batched_scan, scan_proof

import masks
import ./frame { Frame }
import ./waveform {
  ClockEdge, bursts_in, ended_bursts_in, holding_adds_no_edge, last_edge, records, records_all,
}

const max_samples = 1 << 56  // The most that a Size can count, which is two years at a gigahertz.

pub type Channel = Int where 0 <= it <= 7, "must be from 0 to 7"

pub data Setup {
  clock: Channel,
  data: Channel,
  gap: Int,  // Edges that are this many samples apart, or more, are in different frames.
}

// The state between one piece of a trace and the next, so that a trace needn't fit in memory.
pub type Scanner {
  pub readonly setup: Setup,
  pub readonly position: Size = 0,  // How many samples have been scanned.
  previous: u8? = none,  // The last of them.
  current: Frame? = none,  // The latest frame, if it may still get more edges.
  pub readonly seen: ProofOnly<List<u8>> = proof_only([]),  // The trace so far.
  // Every frame that a scan has returned.
  pub readonly returned: ProofOnly<List<Frame>> = proof_only([]),
}
  claim @position == @seen.size and @previous == @seen.last()

  // However the trace was split into pieces, each of its bursts has exactly one frame, in order.
  claim accounts_for(@seen, @setup, @returned, @current)

pub fn Scanner.new(setup: Setup) -> Scanner {
  claim result.setup == setup and result.seen.is_empty() and result.returned.is_empty()

  Scanner { setup }
}

// Scans the trace's next piece, and returns the frames that a rest has now ended.
pub fn Scanner.scan(edit self, samples: [u8]) -> List<Frame> {
  claim @setup == old @setup
  claim @seen == old @seen + samples and @returned == old @returned + result
  claim records_all(@returned, ended_bursts_in(@seen, @setup))

  if samples.size > max_samples - @position { panic("the trace has too many samples to count") }
  var complete = @batched_scan(samples)

  // The scan completes a frame at the next one's first edge, which may be far off or never come.
  if @current is some(frame) and @position - frame.end >= @setup.gap {
    complete.push(frame)
    @returned = proof_only(@returned + [frame])
    @current = none
  }

  complete
}

// Jumps ahead to a later sample, as if the last one had been repeated until then. That adds no
// edge, and the next scan returns any frame that this rest has ended.
pub fn Scanner.hold_until(edit self, position: Size) {
  proved require 1 <= @seen.size <= position
  claim @setup == old @setup and @returned == old @returned
  claim @seen
    == old @seen + repeated_byte((old @seen)[(old @seen).size - 1], position - (old @seen).size)

  proof holding_adds_no_edge(@seen, position - @position, @setup)
  @seen = proof_only(@seen + repeated_byte(@seen[@position - 1], position - @position))
  @position = position
}

// Looks at every sample. This defines what `batched_scan` has to do.
fn Scanner.plain_scan(edit self, samples: [u8]) -> List<Frame> {
  require @position + samples.size <= max_samples
  claim never panics
  claim terminates
  claim @setup == old @setup
    and @seen == old @seen + samples
    and @returned == old @returned + result

  var complete = List<Frame>(), previous = @previous, current = @current
  for i, sample in samples {
    invariant previous == (@seen + samples[..i]).last()

    // The type's claim holds after each sample, and not only after each piece.
    invariant accounts_for(@seen + samples[..i], @setup, @returned + complete, current)

    spec trace = @seen + samples[..i]
    spec complete_before = @returned + complete
    spec current_before = current
    if previous is some(before) and is_high(before, @setup.clock) != is_high(sample, @setup.clock) {
      add_edge(edit current, edit complete, @setup, @position + i, sample)
    }

    previous = sample
    proof one_more_sample(
      trace,
      sample,
      @setup,
      complete_before,
      current_before,
      @returned + complete,
      current,
    )
  }

  @position += samples.size
  @previous = previous
  @current = current
  @seen = proof_only(@seen + samples)
  @returned = proof_only(@returned + complete)
  complete
}

// Returns the trace's last frame, if no rest has ended it, and so `scan` hasn't returned it.
pub fn Scanner.last_frame(self) -> Frame? {
  claim accounts_for(@seen, @setup, @returned, result)
  claim records_all(followed_by(@returned, result), bursts_in(@seen, @setup))

  @current
}

pub spec fn followed_by(frames: [Frame], last: Frame?) -> [Frame] {
  if last is some(frame) { frames + [frame] } else { frames }
}

inline fn is_high(sample: u8, channel: Channel) -> Bool { sample & (u8(1) << channel) != 0 }

// Adds an edge to the current frame, or after a gap, completes that frame and starts another.
fn add_edge(edit current: Frame?, edit complete: List<Frame>, setup: Setup, at: Size, sample: u8) {
  level = u64(is_high(sample, setup.data))
  if edit current is some(frame) {
    if at - frame.end < setup.gap {
      frame.end = at
      frame.edge_count += 1
      frame.levels = (frame.levels <<% 1) | level
      return
    }

    complete.push(frame)
  }

  current = Frame {
    start: at,
    end: at,
    first_edge: if is_high(sample, setup.clock) { :rising } else { :falling },
    edge_count: 1,
    levels: level,
  }
}
