// Cuts a CSV export into lines, and gives their rows, as far as the first bad line.
import ./csv_row { Problem, Row, count_fields, max_line_bytes, parse_row }
import ./scanner { Setup }
import ./timing { Timestamp }

const byte_order_mark: [u8; 3] = [0xef, 0xbb, 0xbf]

// The most of a good line that can come before its LF, with a byte order mark and a CR.
const max_unfinished_bytes = 3 + max_line_bytes + 1

pub data BadLine { number: Int, problem: Problem }

// The state between one piece of a file and the next.
pub type Parser {
  pub readonly setup: Setup,
  progress: Progress = Progress {},
  pub readonly bad_line: BadLine? = none,  // Nothing is read after this.
}

// What the lines so far ask of the next one.
data Progress {
  line_count: Int = 0,
  is_past_header: Bool = false,
  field_count: Int? = none,  // The first row's.
  time: Timestamp? = none,   // The latest row's.
}

// The rows in some text, and how many of its bytes were used.
pub data Parsed { rows: List<Row>, size: Size }

pub fn Parser.new(setup: Setup) -> Parser { Parser { setup } }

// Reads the whole lines in the file's next text. What it leaves must be passed again, with more.
pub fn Parser.parse(edit self, text: [u8], is_end: Bool) -> Parsed {
  var rows = List<Row>(), at: Size = 0
  while @bad_line is none and next_line_size(text[at..], is_end) is some(size) {
    match @progress.add_line(text[at..at + size], @setup) {
      :ignored => {}
      :row(row) => rows.push(row)
      :bad(problem) => @bad_line = BadLine { number: @progress.line_count, problem }
    }

    at += size
  }

  Parsed { rows, size: at }
}

// Returns the size of the text's first line, with its ending, or none if that isn't all there. A
// line that's already too long isn't waited for, so that it can't fill the memory.
fn next_line_size(text: [u8], is_end: Bool) -> Size? {
  if text.find('\n') is some(at) { return at + 1 }
  if text.size > max_unfinished_bytes or (is_end and not text.is_empty()) {
    text.size
  } else {
    none
  }
}

type Line = ignored | row(Row) | bad(Problem)

fn Progress.add_line(edit self, bytes: [u8], setup: Setup) -> Line {
  @line_count += 1
  body = without_ending(if @line_count == 1 { without_mark(bytes) } else { bytes })
  if body.size > max_line_bytes { return :bad(:too_long) }

  line = body.trim_chars(" ")
  if line.is_empty() or line[0] is '#' | ';' { return :ignored }
  is_header = not @is_past_header and line[0] is not '0'..='9' | '-'
  @is_past_header = true
  if is_header { return :ignored }

  field_count = @field_count else count_fields(line)
  row = parse_row(line, setup, field_count, @time) catch problem { return :bad(problem) }
  @field_count = field_count
  @time = row.time
  :row(row)
}

fn without_mark(line: [u8]) -> [u8] { line.strip_prefix(byte_order_mark) else line }

fn without_ending(line: [u8]) -> [u8] {
  body = line.strip_suffix("\n") else return line
  body.strip_suffix("\r") else body
}
