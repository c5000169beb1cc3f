// Scans the raw trace that a CSV file's rows stand for, without making that trace.
import ./csv_row { Row }
import ./frame { Frame }
import ./levels { Levels }
import ./scanner { Scanner, Setup }
import ./timing { Timebase, Timestamp }

pub type Player {
  pub readonly scanner: Scanner,
  pub readonly data_levels: Levels = Levels {},
  start: Timestamp? = none,  // The first row's time.
}

pub fn Player.new(setup: Setup) -> Player { Player { scanner: Scanner.new(setup) } }

// Scans as far as the last of these rows, and returns the frames that a rest has now ended.
pub fn Player.play(edit self, rows: [Row]) -> List<Frame> {
  var frames = List<Frame>()
  for row in rows {
    if @start is some(start) { @scanner.hold_until(row.time - start) } else { @start = row.time }
    frames.append(@scanner.scan([row.sample]))
    @data_levels.add([row.sample], @scanner.setup.data)
  }

  frames
}

// Before the first row there are no frames, so any start will do.
pub fn Player.timebase(self) -> Timebase { :nanoseconds_from(@start else 0) }
