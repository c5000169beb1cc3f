# halfdecode

Decodes a logic analyzer's capture of the sensor's clock and data lines into 16-bit float readings.

    stet build -o tmp/halfdecode
    tmp/halfdecode --rate 1000000 examples/bench.bin

It prints a line for each frame, with its time in seconds, clock mode, raw bits, value and fault:

    0.000200000  rising   0x4d60             21.5  ok
    0.000600000  falling  0x63e9           1012.5  ok
    0.001000000  shifted  0xc920           -10.25  ok
    0.001400000  rising   0x7e00                -  sensor fault: NaN
    0.001800000  -        -                     -  broken: too few edges (46, not 48)
    0.002200000  shifted  0x4d68           21.625  ok

Export the trace as raw binary, with a byte for each sample, in which bit N is channel N, or as
[CSV](#csv). Name the file, or pipe it in. It's read a piece at a time, so it needn't fit in memory. Pipe in
a live capture, and don't name a [file that's still being written](#a-file-that-changes).

| Option | Meaning | Default |
|-|-|-|
| `--format FORMAT` | `raw` or `csv` | `csv` if the file's name ends in `.csv`, in any letter case, and otherwise `raw` |
| `--rate HZ` | Samples per second | Required for raw, and refused for CSV |
| `--clock N` | The clock's channel, from 0 to 7 | 0 |
| `--data N` | The data's channel, from 0 to 7 | 1 |
| `--gap TIME` | How long the clock has to rest to end a frame, in whole microseconds, such as `20us` or `2ms` | `100us` |
| `--until SECONDS` | [Stop at this time](#stopping-at-a-given-time), such as `2` or `-0.0002` | The end of the trace |

The gap has to be longer than half a clock period and shorter than the rest between frames, each by
at least a sample. If it's too short, frames have too few edges, and if it's too long, too many.

The exit code is 0 if at least one frame is ok, so is every frame but one that's
[cut by the start](#a-capture-that-begins-inside-a-frame), and the data line changes somewhere in the
trace. Otherwise it's 1. It's 2 for a wrong option, a trace that can't be read or a bad line of CSV, 3
if the output can't be written, and 141 if the output's reader goes away, as after `| head`. If a read
fails partway, the frames that had ended keep their lines. `--help` gives 0, or 3 or 141 in the same
way.

A pass doesn't say how many readings there were. **A sensor that dies after one frame passes,** so a test
station has to count the lines too.

## CSV

Many analyzers export a row for each change, with its time in seconds and then the channels' levels.
examples/bench.csv has the capture above in that form, with its trigger after the first frame. It begins:

    Time [s],Channel 0,Channel 1
    -0.000400000,0,0
    -0.000200000,1,0

Decode it with:

    tmp/halfdecode examples/bench.csv

Each line has the file's own time, as on the analyzer's screen:

    -0.000200000  rising   0x4d60             21.5  ok
    0.000200000  falling  0x63e9           1012.5  ok
    0.000600000  shifted  0xc920           -10.25  ok
    0.001000000  rising   0x7e00                -  sensor fault: NaN
    0.001400000  -        -                     -  broken: too few edges (46, not 48)
    0.001800000  shifted  0x4d68           21.625  ok

To pipe CSV in, give `--format csv`. The rows stand for a raw trace of a billion samples a second, from
the first row to the last, so the rest of this page applies to them too. The limits are:

- Channels go by position, whatever the header calls them. The field after the time is channel 0.
- Exponents, dates and other separators aren't read, and nor is quoting. A time has up to seven digits
  before its point, is rounded down to the nanosecond, and must then be later than the one before.
- The clock and the data must be `0` or `1`, and every row must have as many fields as the first.
- A line may have up to 4,096 bytes.
- The first line that isn't empty or a comment (`#` or `;`) is taken for a header, unless it begins with
  a digit or a minus sign. So with no header, a first row such as `.5,0,0` is ignored.

A bad line stops the tool, with exit code 2 and a message such as this one. The frames that a rest had
ended by the last good row keep their lines.

    halfdecode: line 7: channel 1 must be 0 or 1

A row that's missing isn't noticed. So **one lost row can give a wrong reading that says `ok`,** since
its edge moves to the next row, and takes the data from there. NOTES.md has the format's finer points.

## Stopping at a given time

`--until SECONDS` gives a verdict on the start of a live capture, or leaves out the noise at the end of
a saved one. This prints the first three lines above, and exits with 0:

    cat examples/bench.bin /dev/zero | tmp/halfdecode --rate 1000000 --until 0.00105

SECONDS is written and rounded down like a CSV's time, and is on the same scale as the lines' times.
Only frames that begin before it get lines and count toward the exit code. At the first sample or good
row with that time or a later one, the tool stops reading and exits, even if the pipe stays open. A bad
line or a failed read after the stop isn't reported.

- **It doesn't check that the trace lasts that long.** One that ends sooner gives its usual lines and
  exit code, which may be 0.
- A frame that's under way at SECONDS is read until its rest is complete, so it gets its usual line,
  and the stop is that much later. If it's still going 48 gaps after SECONDS, it has too many edges.
  The tool then stops, and the line counts the edges so far.
- SECONDS is the trace's time, and not the wall clock's. A pipe that goes silent before the stop is
  still waited for, as a CSV is while its analyzer has no change to report.
- **One damaged time in a CSV can end the run, perhaps as a pass.** A row whose time jumps past SECONDS
  is the stop, and only the next row would have shown that it's wrong.
- **A second run on the same pipe misses what the first read past its stop,** since input is read in
  pieces. So each verdict needs its own capture.
- The check for a dead data line goes by the samples before SECONDS, and on to the last edge that a line
  counts, if that's later. Its message, and the one for no frames, end in `never changes before --until`.

## A capture that begins inside a frame

The first frame is *cut by the start* if it has fewer than 48 edges, and its first edge is less than a
gap after the trace's first sample or row. It keeps its `broken` line, but is left out of the exit code,
so a pass needs at least one other frame. This prints such a line and two readings, and exits with 0:

    tail -c +301 examples/bench.bin | tmp/halfdecode --rate 1000000 --until 0.001

The trace can't show whether that frame was whole. So **a first frame that really lost edges is excused
too,** if it's that near the start. Every other fault fails, including a later frame that the trace's
end cuts.

## A file that changes

If a file is cut before the tool has read all that it wants, that's a failed read, with exit code 2:

    halfdecode: "t.bin": it got shorter while it was read

A file that grows is read only as far as it had got at the start, with one exception. Standard input
may be a file that's already partly read, as when a script has skipped a header, or that's open for
writing too. That's decoded from where it stands to its end, so **it may be read past its first size.**

To see a cut in such a file, the tool looks at /dev/stdin, and can't see one if the system hides that.
It asks /proc/self/fdinfo/0 how far it had read. Without that, as on any system but Linux, such a file
fails whenever it's shorter at its end than it was at the start, even if all of it had been read.

A file that's overwritten, or cut and then refilled before the tool reaches the cut, can give a mix of
old and new readings, with no warning.

## A dead data line

If `--data` names the wrong channel, or its probe is loose, the data may have the same level in every
sample, low or high. The frames still get their lines, and a line that stays low reads as 0. But at
the end of the trace the exit code is 1, and standard error gets:

    halfdecode: the data, on channel 2, never changes

One change anywhere avoids this, even during a rest. So the check has limits:

- A sensor that really sends only zeros, and never raises its data line, is reported too.
- A probe that comes loose partway isn't reported, and nor is a wrong channel that has a signal or
  noise on it.

## A frame

A frame is 24 clock pulses, or 48 edges: a status byte and then the word, each most significant bit
first. The status byte is sampled on rising edges, and its lowest two bits say how the word is.

| Bits | Mode | The word's first bit | Its other 15 |
|-|-|-|-|
| 00 | rising | Rising edge | Rising edge |
| 01 | falling | Falling edge | Falling edge |
| 10 | shifted | Falling edge | Rising edge |
| 11 | Unknown, so the frame is broken | | |

There's no checksum, so a wrong reading can still say `ok`. That can happen if:

- The data line is noisy, or moves to its next bit in the same sample as the clock's edge.
- `--data` names the wrong channel, or its probe is loose. Only a line that never changes is reported.
- A damaged frame has 48 edges by chance, as when it loses a clock pulse and gains one, or has an
  extra pulse and is cut short by the start or the end of the trace.

## What's proved

Here a frame is any run of clock edges between two rests, and the trace's start and end count as
rests. For CSV, the trace is the raw one that the rows stand for. If the trace is read to its end, with
no bad line and no `--until`, and the output can be written:

- The output is one line for each frame, in order, and nothing else, however the trace arrives. The
  channels, gap and raw rate are those in the options, with the gap rounded up to whole samples.
- A frame gives a word exactly when it has 48 edges and a known mode. The raw bits on its line are
  the data levels at the edges that its mode dictates, in order.
- Any other frame's line says why it's broken, and has no mode, bits or value.
- A word's line says `sensor fault: NaN` exactly when its bits are a NaN, and then has no value. Every
  other word's line ends in `ok`, and its value is the half-precision number with those bits.
- A line's time is that of its frame's first edge, rounded down to the nanosecond. For CSV it's the
  file's own.
- The exit code is 0 if at least one frame is ok, so is every frame but one that's cut by the start,
  and the data is high in one sample and low in another. Otherwise it's 1.

Whenever the tool waits for more of the trace, it has printed the line of every frame that a rest has
ended, and no others. Nothing later in the trace can change those lines. If a read fails, the exit code
is 2. If a line or the help can't be written, it's 3 or 141.

For CSV:

- The rows are just those that NOTES.md's rules give, with each time read exactly and then rounded down.
- A line is called bad only if it's the file's first bad one. The exit code is then 2, and the output is
  the lines of the frames that a rest had ended by the last good row.
- A file with a bad line never gives 0 or 1, unless `--until`'s stop comes before that line.

With `--until`, the stop is where the trace reaches SECONDS. If a frame is under way then, it's where
that frame's rest is complete, but at most 48 gaps later.

- If the trace is read to its stop or its end, and the output can be written, the lines and the exit
  code are as above, for just the frames that begin before SECONDS. A change of the data counts if it's
  before SECONDS or no later than the last edge that a line counts. How the trace arrives, and what
  follows the stop, make no difference.
- If the data is high at one edge that a line counts and low at another, it counts as having changed.
- Each of those frames gets the line that it would without the option, so noise just after SECONDS can
  still break the last one. A frame that goes on for over 48 gaps after SECONDS has too many edges either
  way, but fewer are counted.
- Decoding asks for no more input after the stop, and a bad line or a failed read counts only before it.
- No frame that begins at or after SECONDS gets a line, even if a line is bad or a read fails.

The fast scan, which takes 64 samples at a time and jumps between their edges, gives the same frames
as the plain scan of every sample, and so the same words.

No index in the tool's own code is out of range, and no arithmetic overflows, apart from the counts
that are checked at run time.

### Where the proofs stop

- They start from the parsed options and the bytes that are read, and end at the bytes that are
  handed to standard output. They trust Stet's library, and assume that memory doesn't run out.
- They say what the tool has printed and which code it gives if it exits, but not that it does exit.
  That's only tested, at the end of a trace and at `--until`'s stop with the pipe still open.
- They assume that the file isn't changed while it's read. They show that an input's end is accepted
  only after the check for a cut, but not that the check is right.
- They show which number is printed as a value, but not its digits, which Stet's library writes.
- They're about the protocol as src/waveform.stet defines it, and the lines and which frames count
  as src/listing.stet does. NaN is defined in src/reading.stet, time in src/timing.stet, CSV in
  src/csv_format.stet, and `--until` in src/wanted.stet. No proof can say that a real sensor or analyzer
  works that way. That rests on the owner's word, which NOTES.md records as rules.

## What's only tested

- A value's digits. The text of all 65,536 words is compared with a model that works in whole numbers.
- Parsing the command line, its defaults, the help's text, and reading standard input when no file is
  named. So is choosing the format, from `--format` or the file's name.
- That `--until` reads its time as a CSV does.
- That a file that's cut is noticed, and that one that's left alone or grows isn't taken for one.
- That no more lines are printed once a failed read has been reported.
- The messages on standard error, including those of a dead data line, a bad line and a file that's
  cut, and which of 3 and 141 a failed write gives.
- That a long rest in a CSV takes no time. That memory doesn't grow was only measured.

The tests also compare the whole command with a model on noisy traces, interrupt a live pipe, and
fail a read after every sample of a short trace and at each call to the disk. They run the built
program on every word in each mode, on a 4 GiB trace, and on a file that shrinks while it's read. For
CSV, they compare drawn captures with their raw traces, with and without a bad line, end or fail a read
after every byte, and run every word in a file that spans the longest possible time. For `--until`, they
put its time at each sample of a short trace, fail a read on either side of the stop, and compare drawn
captures with their lines without the option. They also begin a capture at each sample of a frame, and
cut real files at drawn places: named, redirected, partly read and open for writing.

## What's checked at run time

A trace has no more than 2^56 samples, and the counts of edges, frames, faults and lines don't
overflow.

## Speed

A billion samples from a cached file took 0.2 to 0.4 seconds when frames were 1 ms to 100 µs apart at
24 MHz, and about 2.5 seconds when the clock hardly rested. It used about a megabyte of memory.

A CSV of 19 million rows, or 324 MB, took about 1.7 seconds. One of 150 million rows used under 2 MB.
