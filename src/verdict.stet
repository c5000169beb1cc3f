// Decides whether a trace passes, once it's been read to its end or to the stop for `--until`.
import ./frame { Frame, edges_per_frame }
import ./levels { Levels, are_levels_of }
import ./listing { faults_in, is_clean, verdict_on }
import ./report { Tally }
import ./scanner { Setup }
import ./wanted { wanted_bursts, wanted_samples }
import ./waveform { ClockEdge, data_changes_in, decoding_gives_the_content, records_all }

pub type Verdict =
  | pass
  | no_frames   // The clock never changes.
  | dead_data   // The data never changes.
  | bad_frames  // A frame has a fault, or the only one is cut by the start.

// A trace that fails for several reasons is given the first of them.
pub fn verdict_for(tally: Tally, data_levels: Levels, setup: Setup, limit: Size?) -> Verdict {
  if tally.frames == 0 { return :no_frames }
  if not has_data_changed(data_levels, tally.last, limit) { return :dead_data }
  if not are_frames_good(tally, setup) { return :bad_frames }
  :pass
}

// Whether the data changed before the limit, or by the last edge of the last frame that has a line.
// The levels may be of more than that, since the trace is read in pieces.
fn has_data_changed(data_levels: Levels, last: Frame?, maybe_limit: Size?) -> Bool {
  change = data_levels.first_change() else return false
  limit = maybe_limit else return true
  change < limit or (last is some(frame) and change <= frame.end)
}

// Whether some frame is ok, and so is every other, apart from a first one that's cut by the start.
// That one is broken, so the tally has it among both its frames and its faults.
fn are_frames_good(tally: Tally, setup: Setup) -> Bool {
  frames_cut_by_start = Int(tally.first is some(first) and is_cut_by_start(first, setup))
  tally.frames > frames_cut_by_start and tally.faults == frames_cut_by_start
}

// Whether a trace's first frame may be short only because the capture began inside it.
fn is_cut_by_start(first: Frame, setup: Setup) -> Bool {
  first.edge_count < edges_per_frame and first.start < setup.gap
}

// The verdict from the tally and the levels is the one that the trace itself calls for.
pub proof fn the_verdict_is_the_traces(
  tally: Tally,
  data_levels: Levels,
  frames: [Frame],
  trace: [u8],
  setup: Setup,
  limit: Size?,
) {
  spec bursts = wanted_bursts(trace, setup, limit)

  require records_all(frames, bursts) and are_levels_of(data_levels, trace, setup.data)
  require tally.frames == bursts.size and tally.faults == faults_in(bursts)
  require tally.first == frames.first() and tally.last == frames.last()

  claim verdict_for(tally, data_levels, setup, limit)
    == verdict_on(bursts, wanted_samples(trace, setup, limit), setup)

  the_tally_judges_the_frames(tally, frames, bursts, setup)

  // The prover can do without this, but it's the other half of the reason.
  the_levels_give_the_change(data_levels, frames, trace, setup, limit)
}

pub proof fn the_tally_judges_the_frames(
  tally: Tally,
  frames: [Frame],
  bursts: [[ClockEdge]],
  setup: Setup,
) {
  require records_all(frames, bursts)
  require tally.frames == bursts.size and tally.faults == faults_in(bursts)
  require tally.first == frames.first()

  claim are_frames_good(tally, setup) == is_clean(bursts, setup)

  if frames.size > 0 { decoding_gives_the_content(frames[0], bursts[0]) }
}

pub proof fn the_levels_give_the_change(
  data_levels: Levels,
  frames: [Frame],
  trace: [u8],
  setup: Setup,
  limit: Size?,
) {
  require are_levels_of(data_levels, trace, setup.data)
  require records_all(frames, wanted_bursts(trace, setup, limit))

  spec samples = wanted_samples(trace, setup, limit)
  claim has_data_changed(data_levels, frames.last(), limit) == data_changes_in(samples, setup)
}
