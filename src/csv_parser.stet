// Splits a CSV export into lines, and gives their rows, as far as the first bad line.
import ./csv_format {
  Table, body_of, is_beyond_repair, is_one_line, is_whole_lines, longest_unfinished_line,
  one_more_line, table_of, with_line,
}
import ./csv_row { Problem, Row, count_fields, max_line_bytes, parse_row }
import ./scanner { Setup }
import ./timing { Timestamp }

const byte_order_mark: [u8; 3] = [0xef, 0xbb, 0xbf]

// The most of a good line that can come before its LF, with a byte order mark and a CR. The
// claims have their own figure, `longest_unfinished_line`, so that they check this one.
const max_unfinished_bytes = byte_order_mark.size + max_line_bytes + 1

pub data BadLine { number: Int, problem: Problem }

// The state between one piece of a file and the next.
pub type Parser {
  pub readonly setup: Setup,
  progress: Progress = Progress {},
  pub readonly bad_line: BadLine? = none,                   // Nothing is read after this.
  pub readonly used: ProofOnly<List<u8>> = proof_only([]),  // The text that has been read.
}
  claim agrees_with(table_of(@used, @setup), @progress, @bad_line)

spec fn agrees_with(table: Table, progress: Progress, bad_line: BadLine?) -> Bool {
  tracks(table, progress)
    and table.is_bad == (bad_line is not none)
    and if bad_line is some(bad) { bad.number == table.line_count }
}

spec fn tracks(table: Table, progress: Progress) -> Bool {
  progress.line_count == table.line_count
    and progress.is_past_header == table.is_past_header
    and progress.field_count == table.field_count
    and progress.time == table.rows.last()?.time
}

// What the lines so far ask of the next one.
data Progress {
  line_count: Size = 0,
  is_past_header: Bool = false,
  field_count: Int? = none,  // The first row's.
  time: Timestamp? = none,   // The latest row's.
}

// The rows in some text, and how many of its bytes were used.
pub data Parsed { rows: List<Row>, size: Size }

pub fn Parser.new(setup: Setup) -> Parser {
  claim result.setup == setup and result.used.is_empty() and result.bad_line is none

  Parser { setup }
}

// Reads the whole lines in the file's next text. What it leaves must be passed again, with more.
pub fn Parser.parse(edit self, text: [u8], is_end: Bool) -> Parsed {
  proved require is_whole_lines(@used) and @bad_line is none
  claim @setup == old @setup
  claim result.size <= text.size and @used == old @used + text[..result.size]
  claim table_of(@used, @setup).rows == table_of(old @used, @setup).rows + result.rows
  claim table_of(@used, @setup).is_bad == (@bad_line is not none)
  claim if @bad_line is some(bad) { bad.number == table_of(@used, @setup).line_count }

  // It stops only at the file's end, at a line that's bad for good, or at one that's unfinished.
  claim (is_end and result.size == text.size)
    or if @bad_line is not none {
      is_beyond_repair(@used, @setup)
    } else {
      not is_end
        and is_whole_lines(@used)
        and not text[result.size..].has('\n')
        and text.size - result.size <= longest_unfinished_line
    }

  var rows = List<Row>(), at: Size = 0
  while @bad_line is none and next_line_size(text[at..], is_end) is some(size) {
    invariant agrees_with(table_of(@used, @setup), @progress, @bad_line)
    invariant (is_end and at == text.size)
      or if @bad_line is none { is_whole_lines(@used) } else { is_beyond_repair(@used, @setup) }

    proof one_more_line(@used, text[at..at + size], @setup)
    match @progress.add_line(text[at..at + size], @setup) {
      :ignored => {}
      :row(row) => rows.push(row)
      :bad(problem) => @bad_line = BadLine { number: @progress.line_count, problem }
    }

    @used = proof_only(@used + text[at..at + size])
    at += size
  }

  Parsed { rows, size: at }
}

// Returns the size of the text's first line, with its ending, or none if that isn't all there. A
// line that's already too long isn't waited for, so that it can't fill the memory.
fn next_line_size(text: [u8], is_end: Bool) -> Size? {
  claim if result is some(size) { size <= text.size and is_one_line(text[..size]) }

  if text.find('\n') is some(at) { return at + 1 }
  if text.size > max_unfinished_bytes or (is_end and not text.is_empty()) {
    text.size
  } else {
    none
  }
}

type Line = ignored | row(Row) | bad(Problem)

fn Progress.add_line(edit self, bytes: [u8], setup: Setup) -> Line {
  claim every earlier: Table {
    if tracks(earlier, old self) and not earlier.is_bad {
      table = with_line(earlier, bytes, setup)
      tracks(table, self)
        and table.is_bad == (result is :bad(_))
        and table.rows == if result is :row(row) { earlier.rows + [row] } else { earlier.rows }
    }
  }

  @line_count += 1
  body = without_ending(if @line_count == 1 { without_mark(bytes) } else { bytes })
  prove body == body_of(bytes, @line_count == 1)
  if body.size > max_line_bytes { return :bad(:too_long) }

  line = body.trim_chars(" ")
  if line.is_empty() or line[0] is '#' | ';' { return :ignored }
  is_header = not @is_past_header and line[0] is not '0'..='9' | '-'
  @is_past_header = true
  if is_header { return :ignored }

  field_count = @field_count else count_fields(line)
  row = parse_row(line, setup, field_count, @time) catch problem { return :bad(problem) }
  @field_count = field_count
  @time = row.time
  :row(row)
}

fn without_mark(line: [u8]) -> [u8] { line.strip_prefix(byte_order_mark) else line }

fn without_ending(line: [u8]) -> [u8] {
  body = line.strip_suffix("\n") else return line
  body.strip_suffix("\r") else body
}
