// Scans the raw trace that a CSV file's rows stand for, without making that trace.
import ./csv_format { is_in_order, levels_hold, limit_of, timebase_of, trace_of }
import ./csv_row { Row }
import ./frame { Frame }
import ./levels { Levels, are_levels_of, holding_adds_no_level }
import ./scanner { Scanner, Setup }
import ./stopping { follows, is_finished, needed_size }
import ./timing { Timebase, Timestamp }
import ./wanted {
  a_short_trace_is_all_wanted, has_stop, nothing_is_left_out, safe_samples_are_wanted, safe_size,
  the_rest_is_unwanted, the_stop_is_final,
}
import ./waveform { ended_bursts_in, holding_adds_no_edge, records_all }

pub type Player {
  pub readonly scanner: Scanner,
  pub readonly until: Timestamp?,
  pub readonly data_levels: Levels = Levels {},
  pub readonly has_stopped: Bool = false,                      // Whether later rows can't matter.
  start: Timestamp? = none,                                    // The first row's time.
  pub readonly played: ProofOnly<List<Row>> = proof_only([]),  // The rows so far.
}
  claim @scanner.setup.gap >= 1
  claim is_in_order(@played) and @start == @played.first()?.time
  claim follows(@scanner.seen, trace_of(@played), @scanner.setup, limit_of(@played, @until))
  claim @has_stopped == has_stop(trace_of(@played), @scanner.setup, limit_of(@played, @until))
  claim records_all(@scanner.returned, ended_bursts_in(@scanner.seen, @scanner.setup))
  claim are_levels_of(@data_levels, trace_of(@played), @scanner.setup.data)

pub fn Player.new(setup: Setup, until: Timestamp? = none) -> Player {
  proved require setup.gap >= 1
  claim result.scanner.setup == setup
    and result.until == until
    and result.scanner.returned.is_empty()
    and result.played.is_empty()

  Player { scanner: Scanner.new(setup), until }
}

// Scans as far as the last of these rows or the stop, and returns the frames that a rest has now
// ended.
pub fn Player.play(edit self, rows: [Row]) -> List<Frame> {
  proved require is_in_order(@played + rows)
  claim @scanner.setup == old @scanner.setup and @played == old @played + rows
  claim @scanner.returned == old @scanner.returned + result and @until == old @until

  until = @until else return @play_early_rows(rows)
  count = rows.partition_point(row => row.time < until)
  var frames = @play_early_rows(rows[..count])
  for row in rows[count..] { frames.append(@play_late_row(row, until)) }

  frames
}

fn Player.play_early_rows(edit self, rows: [Row]) -> List<Frame> {
  proved require if @until is some(until) {
    every row in rows { row.time < until }
  }

  proved require is_in_order(@played + rows)
  claim @scanner.setup == old @scanner.setup and @played == old @played + rows
  claim @scanner.returned == old @scanner.returned + result and @until == old @until

  var frames = List<Frame>()
  for row in rows { frames.append(@play_row(row)) }

  frames
}

fn Player.play_row(edit self, row: Row) -> List<Frame> {
  proved require if @until is some(until) { row.time < until }
  proved require is_in_order(@played + [row])
  claim @scanner.setup == old @scanner.setup and @played == old @played + [row]
  claim @scanner.returned == old @scanner.returned + result and @until == old @until

  proof if @played.size > 0 { levels_hold(@played) }
  proof if limit_of(@played + [row], @until) is some(limit) {
    a_short_trace_is_all_wanted(trace_of(@played + [row]), @scanner.setup, limit)
  }

  proof if @start is some(start) {
    holding_adds_no_level(
      @data_levels,
      @scanner.seen,
      row.time - start - @scanner.seen.size,
      @scanner.setup.data,
    )
  }

  if @start is some(start) { @scanner.hold_until(row.time - start) } else { @start = row.time }
  @data_levels.add([row.sample], @scanner.position, @scanner.setup.data)
  prove are_levels_of(@data_levels, @scanner.seen + [row.sample], @scanner.setup.data)
  @played = proof_only(@played + [row])
  @scanner.scan([row.sample])
}

// A row at or after `until` matters only to a frame that's still under way.
fn Player.play_late_row(edit self, row: Row, until: Timestamp) -> List<Frame> {
  proved require is_in_order(@played + [row]) and @until == until and row.time >= until
  claim @scanner.setup == old @scanner.setup and @played == old @played + [row]
  claim @scanner.returned == old @scanner.returned + result and @until == old @until

  proof if @played.size > 0 { levels_hold(@played) }
  spec earlier = trace_of(@played)
  @played = proof_only(@played + [row])
  start = @start else row.time
  @start = start
  limit = max(until - start, 0)
  at = row.time - start
  @data_levels.add([row.sample], at, @scanner.setup.data)
  proof one_more_row(
    @scanner.seen,
    earlier,
    at,
    row.sample,
    trace_of(@played),
    @scanner.setup,
    limit,
  )
  var frames = List<Frame>()
  if at < needed_size(@scanner, limit) {
    @scanner.hold_until(at)
    frames = @scanner.scan([row.sample])
  }

  prove follows(@scanner.seen, trace_of(@played), @scanner.setup, limit)
  @has_stopped = is_finished(@scanner, limit, at + 1)
  frames
}

// What a row that's at or after the limit does to a trace, of which `scanned` has been scanned.
proof fn one_more_row(
  scanned: [u8],
  earlier: [u8],
  at: Int,
  sample: u8,
  trace: [u8],
  setup: Setup,
  limit: Size,
) {
  require follows(scanned, earlier, setup, limit) and at >= limit and at >= earlier.size
  require if earlier.is_empty() {
    at == 0 and trace == [sample]
  } else {
    trace == earlier + repeated_byte(earlier[earlier.size - 1], at - earlier.size) + [sample]
  }

  claim if at < safe_size(scanned, setup, limit) {
    scanned == earlier and follows(trace, trace, setup, limit)
  } else {
    follows(scanned, trace, setup, limit)
  }

  if has_stop(earlier, setup, limit) {
    the_stop_is_final(earlier, trace, setup, limit)
  } else if at < safe_size(scanned, setup, limit) {
    safe_samples_are_wanted(scanned, trace, setup, limit)
    nothing_is_left_out(trace, setup, limit)
  } else {
    spec held = trace[..max(safe_size(scanned, setup, limit), scanned.size)]
    if scanned.size < held.size {
      holding_adds_no_edge(scanned, held.size - scanned.size, setup)
    }

    the_rest_is_unwanted(held, trace, setup, limit)
  }
}

// Before the first row there are no frames, so any start will do.
pub fn Player.timebase(self) -> Timebase {
  claim result == timebase_of(@played)

  :nanoseconds_from(@start else 0)
}
