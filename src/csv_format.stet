// What a CSV export means, byte for byte. Only claims use this, and it calls none of the code that
// they check.
import ./csv_row { Row }
import ./scanner { Channel, Setup }
import ./timing { Timebase, Timestamp, time_of }

// The most that a line can have, without its ending or a byte order mark.
const longest_body = 4096

// The most of a good line that can come before its LF: a byte order mark, its body and a CR.
pub const longest_unfinished_line = 3 + longest_body + 1

// What a file's lines come to, as far as the first bad one.
pub spec data Table {
  rows: [Row],
  line_count: Int,
  is_past_header: Bool,
  field_count: Int?,  // The first row's.
  is_bad: Bool,       // Whether the last line that was counted is bad.
}

pub spec fn table_of(file: [u8], setup: Setup) -> Table {
  decreases file.size
  claim is_in_order(result.rows)

  if file.is_empty() {
    return Table {
      rows: [],
      line_count: 0,
      is_past_header: false,
      field_count: none,
      is_bad: false,
    }
  }

  start = last_line_start(file)
  earlier = table_of(file[..start], setup)
  if earlier.is_bad { earlier } else { with_line(earlier, file[start..], setup) }
}

// A line includes its ending, if it has one.
pub spec fn last_line_start(file: [u8]) -> Int {
  if file.size > 0 and file[..file.size - 1].find_last('\n') is some(at) { at + 1 } else { 0 }
}

pub spec fn with_line(earlier: Table, bytes: [u8], setup: Setup) -> Table {
  counted = Table { ..earlier, line_count: earlier.line_count + 1 }
  body = body_of(bytes, earlier.line_count == 0)
  if body.size > longest_body { return Table { ..counted, is_bad: true } }

  line = body.trim_chars(" ")
  if line.is_empty() or line[0] == '#' or line[0] == ';' { return counted }

  past_header = Table { ..counted, is_past_header: true }
  if not (earlier.is_past_header or '0' <= line[0] <= '9' or line[0] == '-') { return past_header }

  field_count = earlier.field_count else line.parts(',').size
  row = row_in(line, setup, field_count, earlier.rows.last()?.time)
    else return Table { ..past_header, is_bad: true }
  Table { ..past_header, rows: earlier.rows + [row], field_count }
}

// A line without its ending, or the file's byte order mark.
pub spec fn body_of(line: [u8], is_first: Bool) -> [u8] {
  rest = if is_first and line.starts_with([0xef, 0xbb, 0xbf]) { line[3..] } else { line }
  rest[..rest.size - if rest.ends_with("\r\n") { 2 } else if rest.ends_with("\n") { 1 } else { 0 }]
}

// The row that a line spells, or none if it breaks a rule.
pub spec fn row_in(line: [u8], setup: Setup, field_count: Int, previous: Timestamp?) -> Row? {
  fields = line.parts(',')
  if fields.size != field_count { return none }
  time = try Timestamp.of(try time_in(fields[0].trim_chars(" ")))
  if previous is some(earlier) and time <= earlier { return none }
  Row { time, sample: (try bit_in(fields, setup.clock)) | (try bit_in(fields, setup.data)) }
}

pub spec fn bit_in(fields: [[u8]], channel: Channel) -> u8? {
  level = (try fields.get(1 + channel)).trim_chars(" ")
  if level == "0" { 0 } else if level == "1" { u8(1) << channel } else { none }
}

// The time that a field spells, as an exact fraction that's then rounded down to the nanosecond.
pub spec fn time_in(field: [u8]) -> Int? {
  is_negative = field.starts_with("-")
  (whole, after_point) = (if is_negative { field[1..] } else { field }).cut('.')
  decimals = after_point else ['0']
  if not (is_digits(whole) and whole.size <= 7 and is_digits(decimals)) { return none }

  denominator = 10.power(decimals.size)
  numerator = value_of_digits(whole, 10) * denominator + value_of_digits(decimals, 10)
  ((if is_negative { -numerator } else { numerator }) * 1_000_000_000).floor_div(denominator)
}

pub spec fn is_digits(text: [u8]) -> Bool {
  text.size >= 1 and every byte in text { '0' <= byte <= '9' }
}

pub spec fn is_in_order(rows: [Row]) -> Bool {
  every n in 1..rows.size { rows[n - 1].time < rows[n].time }
}

// The raw trace that rows stand for, which has a sample for each nanosecond.
pub spec fn trace_of(rows: [Row]) -> [u8] {
  last = rows.last() else return []
  earlier = rows[..rows.size - 1]
  held = earlier.last() else return [last.sample]
  trace_of(earlier) + repeated_byte(held.sample, last.time - held.time - 1) + [last.sample]
}

// That trace's times are moved by the first row's.
pub spec fn timebase_of(rows: [Row]) -> Timebase { :nanoseconds_from(rows.first()?.time else 0) }

// How many of that trace's samples, and any later ones, are before a time.
pub spec fn limit_of(rows: [Row], until: Timestamp?) -> Size? {
  claim (result is none) == (until is none)
  claim if until is some(time) and result is some(limit) {
    every sample: Size {
      (sample < limit) == (time_of(sample, timebase_of(rows)) < time)
    }
  }

  time = try until
  max(time - (rows.first()?.time else 0), 0)
}

// The trace runs from the first row to the last, and each row's levels hold from its own time until
// the next row's.
pub proof fn levels_hold(rows: [Row]) {
  require rows.size > 0 and is_in_order(rows)
  decreases rows.size

  spec start = rows[0].time
  spec trace = trace_of(rows)
  claim trace.size == rows[rows.size - 1].time - start + 1
  claim trace.last() == rows[rows.size - 1].sample
  claim every n in 1..rows.size {
    every at in 0..trace.size {
      if rows[n - 1].time <= start + at < rows[n].time { trace[at] == rows[n - 1].sample }
    }
  }

  claim every row in rows { start <= row.time < start + trace.size }

  if rows.size > 1 { levels_hold(rows[..rows.size - 1]) }
}

pub spec fn is_whole_lines(text: [u8]) -> Bool { text.is_empty() or text[text.size - 1] == '\n' }

// Whether some text is one line, or the start of one.
pub spec fn is_one_line(text: [u8]) -> Bool {
  text.size > 0 and every at in 0..text.size - 1 { text[at] != '\n' }
}

pub proof fn one_more_line(text: [u8], line: [u8], setup: Setup) {
  require is_whole_lines(text) and is_one_line(line)

  spec earlier = table_of(text, setup)
  claim last_line_start(text + line) == text.size
  claim table_of(text + line, setup)
    == if earlier.is_bad { earlier } else { with_line(earlier, line, setup) }
}

// Whether a file's first text has a bad line whatever follows it, since that line has ended, or is
// already too long.
pub spec fn is_beyond_repair(text: [u8], setup: Setup) -> Bool {
  table_of(text, setup).is_bad
    and (is_whole_lines(text) or text.size - last_line_start(text) > longest_unfinished_line)
}

// Nothing after a bad line counts.
pub proof fn a_bad_line_is_final(text: [u8], file: [u8], setup: Setup) {
  require text.is_prefix_of(file) and is_beyond_repair(text, setup)
  decreases file.size

  claim table_of(file, setup) == table_of(text, setup)

  spec start = last_line_start(file)
  if start >= text.size {
    a_bad_line_is_final(text, file[..start], setup)
  } else if text.size < file.size {
    prove every at in start..file.size - 1 { file[at] != '\n' }
    prove last_line_start(text) == start
    prove text[..start] == file[..start]
  }
}

// Every line is counted, until one is bad.
proof fn lines_are_counted(text: [u8], setup: Setup) {
  require is_whole_lines(text) and not table_of(text, setup).is_bad
  decreases text.size

  claim table_of(text, setup).line_count == text.count(byte => byte == '\n')

  if text.size > 0 {
    spec start = last_line_start(text)
    lines_are_counted(text[..start], setup)
    prove every at in start..text.size - 1 { text[at] != '\n' }
  }
}

// What must never go wrong for someone whose file has a bad line. Whatever is in it or after it,
// the rows are those of the good lines before it, and its number is the next after theirs.
pub proof fn a_bad_line_adds_nothing(good: [u8], bad: [u8], rest: [u8], setup: Setup) {
  require is_whole_lines(good) and not table_of(good, setup).is_bad
  require is_one_line(bad) and table_of(good + bad, setup).is_bad
  require is_whole_lines(bad) or rest.is_empty()

  spec table = table_of(good + bad + rest, setup)
  claim table.is_bad and table.rows == table_of(good, setup).rows
  claim table.line_count == good.count(byte => byte == '\n') + 1

  lines_are_counted(good, setup)
  one_more_line(good, bad, setup)
  if rest.size > 0 { a_bad_line_is_final(good + bad, good + bad + rest, setup) }
}

// Later lines only add rows, and so only add samples.
pub proof fn earlier_samples_stay(text: [u8], file: [u8], setup: Setup) {
  require text.is_prefix_of(file) and is_whole_lines(text)
  decreases file.size

  claim table_of(text, setup).rows.is_prefix_of(table_of(file, setup).rows)
  claim trace_of(table_of(text, setup).rows).is_prefix_of(trace_of(table_of(file, setup).rows))

  if text.size < file.size {
    earlier_samples_stay(text, file[..last_line_start(file)], setup)
  }
}
