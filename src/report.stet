// The output, which has a line for each frame: its time, mode, raw bits, value and fault.
import ./frame { Broken, Frame, edges_per_frame }
import ./reading { Reading }
import ./timing { Rate }

pub type Verdict = ok | fault

const mode_width = 7    // As in "falling".
const value_width = 15  // As in "-0.000061035156".

// Adds a frame's line to the output. A column that doesn't apply has a dash.
pub fn add_line(edit out: Text, frame: Frame, rate: Rate) -> Verdict {
  // Only a whole frame that holds a number is ok, and every such frame is.
  claim (result is :ok) == (frame.decode() is :word(word) and Reading.of(word.bits) is :value(_))

  out.add(timing.seconds_at(frame.start, rate))
  match frame.decode() {
    :word(word) => match Reading.of(word.bits) {
      :value(value) => {
        add_columns(edit out, word.mode.name, "0x{word.bits.hex(4)}", "{value}", "ok")
        :ok
      }
      :sensor_fault => {
        add_columns(edit out, word.mode.name, "0x{word.bits.hex(4)}", "-", "sensor fault: NaN")
        :fault
      }
    }
    :broken(reason) => {
      add_columns(edit out, "-", "-     ", "-", "broken: {explain(reason, frame.edge_count)}")
      :fault
    }
  }
}

fn add_columns(edit out: Text, mode: Str, bits: Str, value: Str, fault: Str) {
  out.add("  {mode.pad_end(mode_width)}  {bits}  {value.pad_start(value_width)}  {fault}\n")
}

fn explain(reason: Broken, edge_count: Size) -> Text {
  match reason {
    :too_few_edges => "too few edges ({edge_count}, not {edges_per_frame})"
    :too_many_edges => "too many edges ({edge_count}, not {edges_per_frame})"
    :unknown_mode(status) => "unknown clock mode (status 0x{status.hex(2)})"
  }
}
