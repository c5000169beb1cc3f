const usual = Setup { clock: 0, data: 1, gap: 3 }
const mark = "\u{feff}"

// The rows' times in whole seconds, and the bad line.
data Outcome { seconds: List<Int> = [], bad_line: BadLine? = none }

// Parses a file that arrives in two pieces.
fn parse_in_two(file: [u8], split: Size) -> Outcome {
  var parser = Parser.new(usual)
  first = parser.parse(file[..split], false)
  rows = first.rows + parser.parse(file[first.size..], true).rows
  Outcome { seconds: rows.map(row => row.time / 1_000_000_000), bad_line: parser.bad_line }
}

// Parses a file, and checks that it makes no difference where a read ends.
fn outcome_of(file: [u8]) -> Outcome {
  outcome = parse_in_two(file, 0)
  for split in 1..=file.size { expect parse_in_two(file, split) == outcome }
  outcome
}

fn good(seconds: [Int]) -> Outcome { Outcome { seconds } }

fn stopped(seconds: [Int], number: Int, problem: Problem) -> Outcome {
  Outcome { seconds, bad_line: BadLine { number, problem } }
}

test "lines end in LF or CRLF, and the last needs no ending" {
  expect outcome_of("1,0,0\n2,0,0\r\n3,0,0" + each("", "\n", "\r\n")) == good([1, 2, 3])
}

test "a CR alone isn't an ending" {
  expect outcome_of("1,0,0\n2,0,0" + each("\r", "\r\r\n")) == stopped([1], 2, :bad_level(1))
  expect outcome_of("1,0,0\n2,0,0\r3,0,0") == stopped([1], 2, :wrong_field_count(5, 3))
}

test "one byte order mark is ignored, and only at the start" {
  expect outcome_of(mark + each("", " ", "# note\n", "\r\n", "Time\n") + "1,0,0") == good([1])
  expect outcome_of("1,0,0\n{mark}2,0,0") == stopped([1], 2, :bad_time)
  expect outcome_of("{mark}{mark}1,0,0\n2,0,0") == good([2])
}

test "empty lines and comments are skipped anywhere, and are counted" {
  skipped = "\n  \r\n#1,0,0\n ; 2,0,0\n"
  expect outcome_of("{skipped}Time\n{skipped} 1,0,0 \n{skipped}1,0,0")
    == stopped([1], 15, :time_not_later)
  expect outcome_of(each("", mark, skipped, "Time")) == good([])
}

test "only the first remaining line can be a header, and not if it begins like a time" {
  expect outcome_of("Time [s]\n-1,0,0\n1,0,0") == good([-1, 1])
  expect outcome_of(" -1,0,0\n1,0,0") == good([-1, 1])
  expect outcome_of("Time,A,B\nTime,A,B\n1,0,0") == stopped([], 2, :bad_time)
  expect outcome_of("1,0,0\nTime,A,B") == stopped([1], 2, :bad_time)
  expect outcome_of(each("1st", "-") + ",A,B\n1,0,0") == stopped([], 1, :bad_time)
}

test "the first row sets the number of fields, whatever the header has" {
  expect outcome_of("Time,A,B\n1,0,0,\n2,0,0,x\n3,0,0\n4,0,0,")
    == stopped([1, 2], 4, :wrong_field_count(3, 4))
}

test "any line may have 4,096 bytes before its ending, and no more" {
  start = each("1,0,0", "#", "Time", "")
  ending = each("\n9,0,0", "\r\n9,0,0", "")
  (before, number) = each(("", 1), (mark, 1), ("\n", 2))
  expect outcome_of(before + start.pad_end(4096) + ending).bad_line is none
  expect outcome_of(before + start.pad_end(4097) + ending) == stopped([], number, :too_long)
}

test "a line that's too long is refused before it ends" {
  var parser = Parser.new(usual)
  _ = parser.parse("#".repeat(5000), false)
  expect parser.bad_line == BadLine { number: 1, problem: :too_long }
}
