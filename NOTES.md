# Notes

## Rules that must always hold
1. The bits of a word are exactly the data levels at the edges that its frame's mode dictates, most
   significant first.
2. A frame with too few or too many edges is reported as broken, and gives no reading.
3. A NaN is reported as a sensor fault, and never as a number.
4. The fast decoder gives the same words as a plain scan of every sample.
5. No frame is lost or reported twice, and a broken frame doesn't spoil the next one. With `--until`,
   that covers the frames that begin before SECONDS, and no other frame gets a line.
6. Output that's incomplete never comes with exit code 0 or 1, and after a failed read, each line is one
   that the whole trace would have given. A read fails if it finds that the file has got shorter, and
   some of the wanted trace is gone. A file that's shortened and then refilled before the tool reaches
   that place counts as rewritten, and isn't reported.
7. A trace's exit code is 0 exactly when at least one frame is ok, so is every frame but one that's
   cut by the start, the data line changed somewhere in it, it has no bad line, and the whole listing
   was written. With `--until`, that goes by the frames that begin before SECONDS, the data before
   SECONDS or up to those frames' last counted edge, and the lines before the stop.
8. A CSV with no bad line gives the same lines and exit code as the raw trace that it stands for, with
   the times, and any `--until`, moved by its first row's.
9. A bad line is never skipped or guessed at, and nothing in or after it affects a printed line. One
   after `--until`'s stop doesn't count as skipped.
10. With `--until`, a file and a pipe give the same answer, however the bytes arrive.

## Other rules that a user would notice
SPEC.md and README.md give the main rules. These are the finer points that they leave out.

### Frames
- An edge is at the first sample that shows the clock's new level, and the data is read from that
  same sample. A trace's first sample is never an edge.
- The clock may rest high or low. Bit N is on a frame's Nth rising or Nth falling edge either way.
- Any 48 edges between rests are a whole frame, however unevenly they're spaced.
- Glitches aren't filtered out. Even a lone edge is reported, as a frame with too few edges.
- The status byte's upper six bits are ignored, so a frame that has them set can be `ok`.
- `--gap` has to be longer than one sample. Any spelling of a whole number of microseconds will do, as
  in `2000ns` or `1.5ms`. A fraction of a microsecond gets the same refusal as text that can't be read
  as a time.

### Lines
- A raw trace's times are counted from its first sample. A CSV's negative time pushes the other columns
  right, and zero has no sign.
- An infinity isn't a NaN, so it's printed as `Infinity` or `-Infinity`, with no fault.
- A value has the fewest digits that identify it in single precision, as in `0.099975586` or
  `5.9604645e-8`. Its last digit is the nearest that does, and a tie goes away from zero. Only a value
  below a millionth has an exponent. Negative zero is printed as `0`.
- The value's column is 15 wide. A few tiny negative values, such as `-0.0000010728836`, need 16, and
  push the fault one place to the right.

### Messages
- A frame that's cut by the start gets no message. It's still a frame, so alone it gives exit code 1
  with no message about the clock.
- A data line that never changes is reported only if the trace was read to its end or to `--until`'s
  stop, has a frame, and had its listing written. It's reported even if frames have faults. With no
  frames, the only message is the one about the clock.
- A bad line's message is the only one. Lines count from 1, including skipped ones and the header.
- The message for a file that got shorter calls a redirected file `"standard input"`.

### CSV
- Lines end in LF or CRLF, and the last needs no ending. A CR that no LF follows is an ordinary byte,
  even at the end of the file.
- The limit of 4,096 bytes applies to comments and the header too. A line's spaces count toward it, and
  its ending and the byte order mark don't. A line that's far too long isn't read to its end.
- One UTF-8 byte order mark at the start is ignored, and so are spaces around lines and fields. A tab
  isn't a space.
- Empty lines and comments are skipped anywhere in the file. All other lines but the header are rows.
- A time is an optional minus sign, one to seven digits, and optionally a point and one or more digits.
  It's rounded down and not toward zero, so `-0.0000000415` is `-0.000000042`.
- The channels that `--clock` and `--data` don't name may hold anything.
- Each row's levels hold until the next row. With no rows, there are no frames.
- On a live pipe, a frame gets its line once a row that completes its rest is read, with its ending.
  A row is itself a sample, so that can be a row 1 ns short of the gap, if the clock holds still in it.
- After a failed read, a line whose ending wasn't read is neither a row nor a bad line.

### `--until`
- SECONDS can't have spaces around it, though a CSV's time can.
- The 48 gaps for which a frame is followed are counted from the first sample at or after SECONDS. The
  stop comes at the latest with the sample or good row that completes them.
