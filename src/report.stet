// The output, which has a line for each frame: its time, mode, raw bits, value and fault.
import codec
import ./frame { Broken, Frame, Word, edges_per_frame }
import ./listing {
  fault_column, faults_in, hex_digits, is_number, line_text, listing_of, mode_column,
}
import ./reading { Reading }
import ./timing { Timebase }
import ./waveform { ClockEdge, decoding_gives_the_content, records_all }

pub type LineStatus = ok | fault

const mode_width = 7    // As in "falling".
const value_width = 15  // As in "-0.000061035156".

// What the verdict needs to know of the frames that have had lines.
pub data Tally {
  frames: Int = 0,
  faults: Int = 0,
  first: Frame? = none,  // Its fault doesn't count, if it's cut by the start.
  last: Frame? = none,   // With `--until`, a change of the data counts as far as its last edge.
}

pub spec fn is_tally_of(tally: Tally, frames: [Frame]) -> Bool {
  tally.frames == frames.size
    and tally.faults == faults_among(frames)
    and tally.first == frames.first()
    and tally.last == frames.last()
}

// Returns the frames' lines, and counts them.
pub fn Tally.lines_for(edit self, frames: [Frame], timebase: Timebase) -> Text {
  claim result == lines_of(frames, timebase)
  claim @frames == old @frames + frames.size and @faults == old @faults + faults_among(frames)
  claim @first == (old @first else frames.first()) and @last == (frames.last() else old @last)

  if @first is none { @first = frames.first() }
  if frames.last() is some(last) { @last = last }
  var lines = ""
  for frame in frames {
    @frames += 1
    if add_line(edit lines, frame, timebase) is :fault { @faults += 1 }
  }

  lines
}

// Adds a frame's line to the output. A column that doesn't apply has a dash.
pub fn add_line(edit out: Text, frame: Frame, timebase: Timebase) -> LineStatus {
  claim out == old out + line_text(frame.start, frame.edge_count, frame.decode(), timebase)

  // Only a whole frame that holds a number is ok, and every such frame is.
  claim (result is :ok) == (frame.decode() is :word(word) and Reading.of(word.bits) is :value(_))

  out.add(timing.seconds_at(frame.start, timebase))
  proof if frame.decode() is :word(word) { name_fills_the_column(word) }
  match frame.decode() {
    :word(word) => match Reading.of(word.bits) {
      :value(value) => {
        add_columns(edit out, word.mode.name, word_in_hex(word.bits), "{value}", "ok")
        :ok
      }
      :sensor_fault => {
        add_columns(edit out, word.mode.name, word_in_hex(word.bits), "-", "sensor fault: NaN")
        :fault
      }
    }
    :broken(reason) => {
      add_columns(edit out, "-", "-     ", "-", "broken: {reason_text(reason, frame.edge_count)}")
      :fault
    }
  }
}

fn add_columns(edit out: Text, mode: Str, bits: Str, value: Str, fault: Str) {
  out.add("  {mode.pad_end(mode_width)}  {bits}  {value.pad_start(value_width)}  {fault}\n")
}

// A proof can see the digits that `codec.hex` writes, and not those of `Int.hex`.
fn word_in_hex(bits: u16) -> Text {
  claim result == "0x" + hex_digits(bits / 256) + hex_digits(bits % 256)

  "0x{codec.hex(bits.be_bytes())}"
}

fn reason_text(reason: Broken, edge_count: Size) -> Text {
  claim "broken: " + result == fault_column(:broken(reason), edge_count)

  match reason {
    :too_few_edges => "too few edges ({edge_count}, not {edges_per_frame})"
    :too_many_edges => "too many edges ({edge_count}, not {edges_per_frame})"
    :unknown_mode(status) => "unknown clock mode (status 0x{codec.hex([status])})"
  }
}

proof fn name_fills_the_column(word: Word) {
  claim word.mode.name.pad_end(mode_width) == mode_column(:word(word))

  match word.mode {
    :rising => prove word.mode.name.pad_end(mode_width) == "rising "
    :falling => prove word.mode.name.pad_end(mode_width) == "falling"
    :shifted => prove word.mode.name.pad_end(mode_width) == "shifted"
  }
}

pub spec fn lines_of(frames: [Frame], timebase: Timebase) -> [u8] {
  frames.flat_map(frame => line_text(frame.start, frame.edge_count, frame.decode(), timebase))
}

pub spec fn faults_among(frames: [Frame]) -> Int {
  frames.count(frame => not is_number(frame.decode()))
}

// What's reported of the frames is what the listing says of the bursts that they record.
pub proof fn frames_give_the_listing(frames: [Frame], bursts: [[ClockEdge]], timebase: Timebase) {
  require records_all(frames, bursts)
  decreases frames.size

  claim lines_of(frames, timebase) == listing_of(bursts, timebase)
  claim faults_among(frames) == faults_in(bursts)

  if frames.size > 0 {
    spec n = frames.size - 1
    frames_give_the_listing(frames[..n], bursts[..n], timebase)
    decoding_gives_the_content(frames[n], bursts[n])
  }
}
