// Scans the raw trace that a CSV file's rows stand for, without making that trace.
import ./csv_format { is_in_order, levels_hold, timebase_of, trace_of }
import ./csv_row { Row }
import ./frame { Frame }
import ./levels { Levels }
import ./scanner { Scanner, Setup }
import ./stopping { is_finished, needed_size }
import ./timing { Timebase, Timestamp }
import ./waveform { ended_bursts_in, records_all }

pub type Player {
  pub readonly scanner: Scanner,
  pub readonly until: Timestamp?,
  pub readonly data_levels: Levels = Levels {},                // Of the rows before `until`.
  pub readonly has_stopped: Bool = false,                      // Whether later rows can't matter.
  start: Timestamp? = none,                                    // The first row's time.
  pub readonly played: ProofOnly<List<Row>> = proof_only([]),  // The rows so far.
}
  claim is_in_order(@played) and @start == @played.first()?.time
  claim @scanner.seen == trace_of(@played)
  claim records_all(@scanner.returned, ended_bursts_in(@scanner.seen, @scanner.setup))
  claim @data_levels.has_been_low
    == any sample in @scanner.seen { not has_bit(sample, @scanner.setup.data) }
  claim @data_levels.has_been_high
    == any sample in @scanner.seen { has_bit(sample, @scanner.setup.data) }

pub fn Player.new(setup: Setup, until: Timestamp? = none) -> Player {
  claim result.scanner.setup == setup
    and result.scanner.returned.is_empty()
    and result.played.is_empty()

  Player { scanner: Scanner.new(setup), until }
}

// Scans as far as the last of these rows or the stop, and returns the frames that a rest has now
// ended.
pub fn Player.play(edit self, rows: [Row]) -> List<Frame> {
  proved require is_in_order(@played + rows)
  claim @scanner.setup == old @scanner.setup and @played == old @played + rows
  claim @scanner.returned == old @scanner.returned + result

  until = @until else return @play_early_rows(rows)
  count = rows.partition_point(row => row.time < until)
  var frames = @play_early_rows(rows[..count])
  for row in rows[count..] { frames.append(@play_late_row(row, until)) }
  frames
}

fn Player.play_early_rows(edit self, rows: [Row]) -> List<Frame> {
  proved require is_in_order(@played + rows)
  claim @scanner.setup == old @scanner.setup and @played == old @played + rows
  claim @scanner.returned == old @scanner.returned + result

  var frames = List<Frame>()
  for n, row in rows {
    invariant @scanner.setup == old @scanner.setup and @played == old @played + rows[..n]

    frames.append(@play_row(row))
  }

  frames
}

fn Player.play_row(edit self, row: Row) -> List<Frame> {
  proved require is_in_order(@played + [row])
  claim @scanner.setup == old @scanner.setup and @played == old @played + [row]
  claim @scanner.returned == old @scanner.returned + result

  proof if @played.size > 0 { levels_hold(@played) }
  if @start is some(start) { @scanner.hold_until(row.time - start) } else { @start = row.time }
  @data_levels.add([row.sample], @scanner.setup.data)
  @played = proof_only(@played + [row])
  @scanner.scan([row.sample])
}

// A row at or after `until` matters only to a frame that's still under way.
fn Player.play_late_row(edit self, row: Row, until: Timestamp) -> List<Frame> {
  @played = proof_only(@played + [row])
  start = @start else row.time
  @start = start
  limit = max(until - start, 0)
  at = row.time - start
  var frames = List<Frame>()
  if at < needed_size(@scanner, limit) {
    @scanner.hold_until(at)
    frames = @scanner.scan([row.sample])
  }

  @has_stopped = is_finished(@scanner, limit, at + 1)
  frames
}

// Before the first row there are no frames, so any start will do.
pub fn Player.timebase(self) -> Timebase {
  claim result == timebase_of(@played)

  :nanoseconds_from(@start else 0)
}
