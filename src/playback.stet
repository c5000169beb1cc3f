// Scans the raw trace that a CSV file's rows stand for, without making that trace.
import ./csv_format { is_in_order, levels_hold, limit_of, timebase_of, trace_of }
import ./csv_row { Row }
import ./frame { Frame }
import ./levels { Levels, are_levels_of, holding_adds_no_level }
import ./scanner { Scanner, Setup }
import ./stopping { follows, is_finished, is_needed }
import ./timing { Timebase, Timestamp, samples_before }
import ./wanted {
  has_stop, nothing_is_left_out, safe_samples_are_wanted, safe_size, the_rest_is_unwanted,
  the_stop_is_final,
}
import ./waveform { ended_bursts_in, holding_adds_no_edge, records_all }

pub type Player {
  pub readonly scanner: Scanner,
  pub readonly data_levels: Levels = Levels {},
  pub readonly until: Timestamp?,
  pub readonly limit: Size?,  // How many samples are before `until`. The first row settles that.
  start: Timestamp = 0,  // The first row's time.
  trace_size: Size = 0,  // How many samples the rows stand for, whether scanned or not.
  pub readonly played: ProofOnly<List<Row>> = proof_only([]),  // The rows so far.
}
  claim @scanner.setup.gap >= 1
  claim is_in_order(@played) and @start == (@played.first()?.time else 0)
  claim @limit == limit_of(@played, @until) and @trace_size == trace_of(@played).size
  claim follows(@scanner.seen, trace_of(@played), @scanner.setup, @limit)
  claim records_all(@scanner.returned, ended_bursts_in(@scanner.seen, @scanner.setup))
  claim are_levels_of(@data_levels, trace_of(@played), @scanner.setup.data)

pub fn Player.new(setup: Setup, until: Timestamp? = none) -> Player {
  proved require setup.gap >= 1
  claim result.scanner.setup == setup
    and result.until == until
    and result.scanner.returned.is_empty()
    and result.played.is_empty()

  Player { scanner: Scanner.new(setup), until, limit: samples_before(until, :nanoseconds_from(0)) }
}

// Scans as far as the last of these rows or the stop, and returns the frames that a rest has now
// ended.
pub fn Player.play(edit self, rows: [Row]) -> List<Frame> {
  proved require is_in_order(@played + rows)
  claim @scanner.setup == old @scanner.setup and @played == old @played + rows
  claim @scanner.returned == old @scanner.returned + result and @until == old @until

  var frames = List<Frame>()
  for row in rows {
    // Most rows end no frame, so this is quicker than `append`.
    for frame in @play_row(row) { frames.push(frame) }
  }

  frames
}

// Repeats the previous row's sample until this row's time, and then adds this one's.
fn Player.play_row(edit self, row: Row) -> List<Frame> {
  proved require is_in_order(@played + [row])
  claim @scanner.setup == old @scanner.setup and @played == old @played + [row]
  claim @scanner.returned == old @scanner.returned + result and @until == old @until

  spec earlier = trace_of(@played)
  proof if @played.size > 0 { levels_hold(@played) }
  if @trace_size == 0 {
    @start = row.time
    @limit = samples_before(@until, :nanoseconds_from(row.time))
  }

  at = row.time - @start
  @trace_size = at + 1
  @played = proof_only(@played + [row])
  spec trace = trace_of(@played)

  proof if at > 0 {
    holding_adds_no_level(@data_levels, earlier, at - earlier.size, @scanner.setup.data)
  }

  @data_levels.add([row.sample], at, @scanner.setup.data)
  prove are_levels_of(@data_levels, trace, @scanner.setup.data)

  proof if @limit is some(limit) {
    one_more_row(@scanner.seen, earlier, at, row.sample, trace, @scanner.setup, limit)
  }

  if not is_needed(@scanner, @limit, at) { return [] }
  if at > 0 { @scanner.hold_until(at) }
  @scanner.scan([row.sample])
}

// Whether the rows have reached the stop for `--until`, so that later ones can't matter.
pub fn Player.has_stopped(self) -> Bool {
  claim result == has_stop(trace_of(@played), @scanner.setup, limit_of(@played, @until))

  is_finished(@scanner, @limit, @trace_size)
}

// Before the first row there are no frames, so any start will do.
pub fn Player.timebase(self) -> Timebase {
  claim result == timebase_of(@played)

  :nanoseconds_from(@start)
}

// What a row does to a trace, of which `scanned` has been scanned.
proof fn one_more_row(
  scanned: [u8],
  earlier: [u8],
  at: Int,
  sample: u8,
  trace: [u8],
  setup: Setup,
  limit: Size,
) {
  require follows(scanned, earlier, setup, limit) and at >= earlier.size
  require if earlier.is_empty() {
    at == 0 and trace == [sample]
  } else {
    trace == earlier + repeated_byte(earlier[earlier.size - 1], at - earlier.size) + [sample]
  }

  claim if at < safe_size(scanned, setup, limit) {
    scanned == earlier and follows(trace, trace, setup, limit)
  } else {
    follows(scanned, trace, setup, limit)
  }

  if has_stop(earlier, setup, limit) {
    the_stop_is_final(earlier, trace, setup, limit)
  } else if at < safe_size(scanned, setup, limit) {
    safe_samples_are_wanted(scanned, trace, setup, limit)
    nothing_is_left_out(trace, setup, limit)
  } else {
    spec held = trace[..max(safe_size(scanned, setup, limit), scanned.size)]
    if scanned.size < held.size {
      holding_adds_no_edge(scanned, held.size - scanned.size, setup)
    }

    the_rest_is_unwanted(held, trace, setup, limit)
  }
}
