import ./value_model { value_text }

// Reports a frame whose data holds still through each pulse, so that every mode sees the same bits.
fn line_for(status: u8, word: u16, edge_count: Size = 48) -> (Text, LineStatus) {
  bits = u64(status) * 0x1_0000 + word
  var levels = u64(0), out = ""
  for bit in reverse 0..24 { levels = levels * 4 + ((bits >> bit) & 1) * 0b11 }
  frame = Frame { start: 1500, end: 2000, first_edge: :rising, edge_count, levels }
  line_status = add_line(edit out, frame, :from_zero(1000))
  (out, line_status)
}

test "a reading has its time, mode, raw bits and value" {
  expect line_for(0, 0x4d60) == ("1.500000000  rising   0x4d60             21.5  ok\n", :ok)
  expect line_for(1, 0x8400) == ("1.500000000  falling  0x8400  -0.000061035156  ok\n", :ok)
  expect line_for(2, 0x0001) == ("1.500000000  shifted  0x0001     5.9604645e-8  ok\n", :ok)
}

test "a negative time pushes the other columns right" {
  var out = ""
  frame = Frame { start: 1500, end: 2000, first_edge: :rising, edge_count: 48, levels: 0 }
  _ = add_line(edit out, frame, :nanoseconds_from(-201_500))
  expect out == "-0.000200000  rising   0x0000                0  ok\n"
}

test "every value has the fewest digits that identify it" {
  for word in 0..=0xffff {
    (line, _) = line_for(0, u16(word))
    expect line.words().get(3) == (value_text(word) else "-")
  }
}

test "a value that's wider than its column is printed whole, and apart from its neighbors" {
  expect line_for(0, 0x8012) == ("1.500000000  rising   0x8012  -0.0000010728836  ok\n", :ok)
}

test "an infinity isn't a fault, and the raw bits tell the two zeros apart" {
  expect line_for(0, 0xfc00) == ("1.500000000  rising   0xfc00        -Infinity  ok\n", :ok)
  expect line_for(0, 0x8000) == ("1.500000000  rising   0x8000                0  ok\n", :ok)
}

test "a NaN has its raw bits, but no value" {
  expect line_for(1, 0x7e00)
    == ("1.500000000  falling  0x7e00                -  sensor fault: NaN\n", :fault)
}

test "a broken frame has no bits and no value" {
  no_reading = "1.500000000  -        -                     -  broken:"
  expect line_for(0, 0x4d60, 46) == ("{no_reading} too few edges (46, not 48)\n", :fault)
  expect line_for(0, 0x4d60, 50) == ("{no_reading} too many edges (50, not 48)\n", :fault)
  expect line_for(0x83, 0x4d60) == ("{no_reading} unknown clock mode (status 0x83)\n", :fault)
}
