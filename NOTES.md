# Notes

## Open questions
- **Should a file fail if it's cut and then refilled before the tool reaches the cut?** Rule 12 says so,
  but the tool then sees only a file that was rewritten or has grown, and neither of those is an error.
  So it fails only if a read comes up short. Failing every file whose modification time changes would
  close this gap, but would also fail one that only grows.

## Rules that must always hold
1. The bits of a word are exactly the data levels at the edges that its frame's mode dictates, most
   significant first.
2. A frame with too few or too many edges is reported as broken, and gives no reading.
3. A NaN is reported as a sensor fault, and never as a number.
4. The fast decoder gives the same words as a plain scan of every sample.
5. No frame is lost or reported twice, and a broken frame doesn't spoil the next one. A frame at or
   after `--until` isn't wanted, so it isn't lost.
6. Output that's incomplete never comes with exit code 0 or 1. After a failed read, each line is
   one that the whole trace would have given.
7. A trace's exit code is 0 exactly when at least one frame is ok, so is every frame but one that's
   cut by the start, the data line changed somewhere in it, it has no bad line, and the whole listing
   was written. With `--until`, that goes by the frames that begin before SECONDS, the data before
   SECONDS or up to those frames' last counted edge, and the lines before the stop.
8. A CSV with no bad line gives the same lines and exit code as the raw trace that it stands for, with
   the times, and any `--until`, moved by its first row's.
9. A bad line is never skipped or guessed at, and nothing in or after it affects a printed line. One
   after `--until`'s stop doesn't count as skipped.
10. No frame at or after `--until` gets a line.
11. With `--until`, a file and a pipe give the same answer, however the bytes arrive.
12. A file that gets shorter, so that some of the wanted trace is never read, never gives exit code 0 or 1.

## Other rules that a user would notice
- The status byte is the first 8 bits of every frame, always sampled on the rising edge, so a whole
  frame has 24 clock pulses, or 48 edges. Its lowest two bits are the mode: 0 is rising, 1 is falling
  and 2 is shifted.
- In shifted mode, the word's first bit is taken on the falling edge of its pulse, and the other 15
  on the rising edge.
- There's no select line, so a frame ends when the clock rests. The rest is 100 microseconds or more,
  unless `--gap` gives another.
- Any 48 edges between rests are a whole frame, however unevenly they're spaced.
- A trace is raw or CSV, as `--format` says. Without that, a file whose name ends in `.csv`, in any
  letter case, is CSV, and anything else is raw, including standard input. VCD isn't read.
- A raw trace has a byte for each sample and a bit for each channel. It has no times in it, so `--rate`
  is required. CSV has its own, so it refuses `--rate`, with exit code 2.
- A file that's rewritten or grows while it's read isn't reported.
- A file that's cut before the wanted trace has been read is a failed read. Its message is
  `halfdecode: "t.bin": it got shorter while it was read`, with `"standard input"` for a redirected file.
  A cut that takes only what's already been read, or what's after `--until`'s stop, changes nothing.
- An edge is at the first sample that shows the clock's new level, and the data is read from that
  same sample. A trace's first sample is never an edge.
- The clock may rest high or low. Bit N is on a frame's Nth rising or Nth falling edge either way.
- A line's time is that of its frame's first edge, rounded down to the nanosecond. For a raw trace
  it's counted from the first sample, and for CSV it's the file's own. A negative one pushes the other
  columns right, and zero has no sign.
- The start and the end of a trace count as rests. A frame that they cut short is broken, and one
  that has its 48 edges is whole.
- The first frame is *cut by the start* if it has fewer than 48 edges, and its first edge is less than a
  gap after the trace's first sample or row. It keeps its line, gets no message, and is left out of the
  exit code. It's still a frame, so alone it gives 1 with no message about the clock.
- A frame gets its line as soon as the samples that end its rest are read. On a live pipe, it doesn't
  wait for the next frame.
- A failed read doesn't count as a rest. The frames that a rest had ended get their lines, one that
  may have had more edges gets none, and the exit code is 2.
- A data line that never changes is reported only if the trace was read to its end or to `--until`'s
  stop, has a frame, and had its listing written. It's reported even if frames have faults. With no
  frames, the only message is the one about the clock.
- Glitches aren't filtered out. Even a lone edge is reported, as a frame with too few edges.
- The status byte's upper six bits are ignored, so a frame that has them set can be `ok`.
- An infinity isn't a NaN, so it's printed as `Infinity` or `-Infinity`, with no fault.
- A value has the fewest digits that identify it in single precision, as in `0.099975586` or
  `5.9604645e-8`. Its last digit is the nearest that does, and a tie goes away from zero. Only a value
  below a millionth has an exponent. Negative zero is printed as `0`.
- The value's column is 15 wide. A few tiny negative values, such as `-0.0000010728836`, need 16, and
  push the fault one place to the right.
- `--gap` is a whole number of microseconds, is rounded up to whole samples, and has to be longer
  than one sample. Any spelling of such a length will do, as in `2000ns` or `1.5ms`. A fraction of a
  microsecond gets the same refusal as text that can't be read as a time.

### CSV
- Lines end in LF or CRLF, and the last needs no ending. A CR that no LF follows is an ordinary byte,
  even at the end of the file.
- A line with over 4,096 bytes before its ending is bad, even if it's a comment or the header. Its
  spaces count, and the byte order mark doesn't. One that's far too long isn't read to its end.
- One UTF-8 byte order mark at the start is ignored, and so are spaces around lines and fields. A tab
  isn't a space.
- Empty lines are skipped, and so are those that begin with `#` or `;`. The first remaining line is a
  header, and is ignored, unless it begins with a digit or a minus sign. All the others are rows.
- Commas separate a row's fields, with no quoting, and every row has as many as the first row.
- The first field is a time in seconds: an optional minus sign, one to seven digits, and optionally a
  point and one or more digits. It's read exactly and rounded down to the nanosecond, so
  `-0.0000000415` is `-0.000000042`. Once rounded, it must be later than the previous row's.
- The next fields are channels 0, 1 and so on. Those that `--clock` and `--data` name must be there,
  and be `0` or `1`. The others may hold anything.
- The rows stand for a raw trace of a billion samples a second. Its first sample is the first row, its
  last is the last row, and each row's levels hold until the next. With no rows, there are no frames.
- On a live pipe, a frame gets its line once a row that completes its rest is read, with its ending.
  A row is itself a sample, so that can be a row 1 ns short of the gap, if the clock holds still in it.
- A bad line stops the tool as a failed read does, with exit code 2. The only message is
  `halfdecode: line 7: ` and what's wrong. Lines count from 1, including skipped ones and the header.
- After a failed read, a line whose ending wasn't read is neither a row nor a bad line.
- The work grows with the file's size, and not with the time that it spans. Memory doesn't grow.

### `--until`
- SECONDS is written and rounded down like a CSV's time, with no spaces, and is on the same scale as
  the lines' times. Anything else is refused, with exit code 2.
- Only frames whose time is before SECONDS get lines and count toward the exit code.
- A trace reaches SECONDS at its first sample, or good row, with that time or a later one. That's the
  stop, unless an earlier frame is still under way. Then the stop is the sample or good row that
  completes that frame's rest. At the stop the tool exits, even if the pipe stays open.
- The stop comes at the latest with the sample or good row that completes 48 gaps from the first sample
  at or after SECONDS. A frame that's still under way then has too many edges, and its line counts
  those within that time. So a clock that never rests can't keep the tool waiting.
- A bad line or a failed read before the stop is handled as without the option, even if it's after
  SECONDS. One after the stop isn't reported.
- The check for a dead data line goes by the samples before SECONDS. If a frame's line counts edges at or
  after SECONDS, it goes on to the last of them, including that edge's own sample, and no further.
  With the option, its message and the one for no frames always end in `never changes before --until`.
- Input is read in pieces, so some that follows the stop may be taken from a pipe.
- A trace that ends sooner isn't an error, and gives the same lines and exit code as without the option.
