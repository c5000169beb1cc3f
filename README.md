# halfdecode

halfdecode is for test technicians who have captured the sensor's clock and data lines with a logic
analyzer, and need its readings back. The sensor sends each reading as a 16-bit float, in a burst of
clock pulses called a *frame*. The tool prints a line for each frame in the exported trace, and its exit
code says whether the trace passes.

## Decoding a trace

Build the tool, and run it on the example trace, which has a million samples a second:

    stet build -o tmp/halfdecode
    tmp/halfdecode --rate 1000000 examples/bench.bin

Each line has a frame's time in seconds, its clock mode, its raw bits, its value and any fault:

    0.000200000  rising   0x4d60             21.5  ok
    0.000600000  falling  0x63e9           1012.5  ok
    0.001000000  shifted  0xc920           -10.25  ok
    0.001400000  rising   0x7e00                -  sensor fault: NaN
    0.001800000  -        -                     -  broken: too few edges (46, not 48)
    0.002200000  shifted  0x4d68           21.625  ok

This run exits with 1, because the example has two faults: its fourth frame holds a NaN, and its fifth is
broken.

Export your own trace as raw binary, with a byte for each sample, in which bit N is channel N, or as
[CSV](#csv). Other formats, such as VCD, aren't read. Name the file, or pipe it in. It's read a piece at
a time, so it needn't fit in memory, and a frame gets its line as soon as the clock has rested after it.
Pipe in a live capture, and don't name a [file that's still being written](#a-file-that-changes).

| Option | Meaning | Default |
|-|-|-|
| `--format FORMAT` | `raw` or `csv` | `csv` if the file's name ends in `.csv`, in any letter case, and otherwise `raw` |
| `--rate HZ` | Samples per second | Required for raw, and refused for CSV |
| `--clock N` | The clock's channel, from 0 to 7 | 0 |
| `--data N` | The data's channel, from 0 to 7 | 1 |
| `--gap TIME` | How long the clock has to rest to end a frame, in whole microseconds, such as `20us` or `2ms` | `100us` |
| `--until SECONDS` | [Stop at this time](#stopping-at-a-given-time), such as `2` or `-0.0002` | The end of the trace |

The gap is rounded up to whole samples. It has to be longer than half a clock period and shorter than the
rest between frames, each by at least a sample. If it's too short, frames have too few edges, and if it's
too long, they have too many.

### The exit code

A trace passes if at least one frame is ok, so is every frame but one that's
[cut by the start](#a-capture-that-begins-inside-a-frame), and the
[data line changes](#a-dead-data-line) somewhere in the trace.

| Code | Meaning |
|-|-|
| 0 | The trace passes, or `--help` was printed. |
| 1 | The trace doesn't pass. |
| 2 | An option is wrong, the trace can't be read, or a CSV has a bad line. |
| 3 | The output or the help can't be written. |
| 141 | The output's reader went away, as after `\| head`. |

If a read fails partway, the frames that a rest had ended keep their lines. One that may have had more
edges gets none.

A pass doesn't say how many readings there were. **A sensor that dies after one frame passes,** so a test
station has to count the lines too.

## A frame

A frame is a run of clock edges between two rests, and the trace's start and end count as rests. A whole
one has 24 clock pulses, or 48 edges. They carry a status byte and then the word, each with its most
significant bit first. The status byte is sampled on rising edges, and its lowest two bits say which edges
the word is sampled on.

| Bits | Mode | The word's first bit | Its other 15 |
|-|-|-|-|
| 00 | rising | Rising edge | Rising edge |
| 01 | falling | Falling edge | Falling edge |
| 10 | shifted | Falling edge | Rising edge |
| 11 | Unknown, so the frame is broken | | |

There's no checksum, so **a wrong reading can still say `ok`.** That can happen in these cases:

- The data line is noisy, or moves to its next bit in the same sample as the clock's edge.
- `--data` names the wrong channel, or its probe is loose. Only a line that never changes is reported.
- A damaged frame has 48 edges by chance, as when it loses a clock pulse and gains one, or has an
  extra pulse and is cut short by the start or the end of the trace.
- A CSV has lost one row. That row's edge then moves to the next row, and takes the data from there.

### A capture that begins inside a frame

The first frame is *cut by the start* if it has fewer than 48 edges, and its first edge is less than a
gap after the trace's first sample or row. It keeps its `broken` line, but is left out of the exit code,
so a pass needs at least one other frame. This prints such a line and two readings, and exits with 0:

    tail -c +301 examples/bench.bin | tmp/halfdecode --rate 1000000 --until 0.001

The trace can't show whether that frame was whole. So **a first frame that really lost edges is excused
too,** if it's that near the start. Every other fault fails, including a later frame that the trace's
end cuts short.

### A dead data line

If `--data` names the wrong channel, or its probe is loose, the data may have the same level in every
sample, low or high. The frames still get their lines, and a line that stays low reads as 0. But at
the end of the trace the tool says so on standard error, and exits with 1. Channel 2 of the example is
such a line:

    tmp/halfdecode --rate 1000000 --data 2 examples/bench.bin

After the frames' lines, it prints this message:

    halfdecode: the data, on channel 2, never changes

One change anywhere avoids this, even during a rest. So the check has limits:

- A sensor that really sends only zeros, and never raises its data line, is reported too.
- A probe that comes loose partway isn't reported, and nor is a wrong channel that has a signal or
  noise on it.

## CSV

Many analyzers export a row for each change, with its time in seconds and then the channels' levels.
examples/bench.csv has the example trace in that form, with its trigger after the first frame. It begins
with these lines:

    Time [s],Channel 0,Channel 1
    -0.000400000,0,0
    -0.000200000,1,0

It needs no options, and exits with 1 for the same two faults:

    tmp/halfdecode examples/bench.csv

Each line has the file's own time, as on the analyzer's screen:

    -0.000200000  rising   0x4d60             21.5  ok
    0.000200000  falling  0x63e9           1012.5  ok
    0.000600000  shifted  0xc920           -10.25  ok
    0.001000000  rising   0x7e00                -  sensor fault: NaN
    0.001400000  -        -                     -  broken: too few edges (46, not 48)
    0.001800000  shifted  0x4d68           21.625  ok

To pipe CSV in, give `--format csv`. The rows stand for a raw trace of a billion samples a second, from
the first row to the last, so the rest of this page applies to them too. But the work grows only with the
file's size, and not with the time that it spans. The format has these limits, and NOTES.md has its finer
points:

- Channels go by position, whatever the header calls them. The field after the time is channel 0.
- Exponents, dates and separators other than commas aren't read, and nor is quoting. A time has up to
  seven digits before its point, is rounded down to the nanosecond, and must then be later than the one
  before.
- The clock and the data must be `0` or `1`, and every row must have as many fields as the first.
- A line may have up to 4,096 bytes.
- The first line that isn't empty or a comment (`#` or `;`) is taken for a header, unless it begins with
  a digit or a minus sign. So with no header, a first row such as `.5,0,0` is ignored.
- A missing row isn't noticed, so **one lost row can give a wrong reading that says `ok`.**

A bad line stops the tool, with exit code 2. The frames that a rest had ended by the last good row keep
their lines. This command spoils a row in the first frame:

    sed '7s/.$/x/' examples/bench.csv | tmp/halfdecode --format csv

So it prints only this message:

    halfdecode: line 7: channel 1 must be 0 or 1

## Stopping at a given time

`--until SECONDS` gives a verdict on the start of a live capture, or leaves out the noise at the end of
a saved one. This prints the example's first three lines, and exits with 0, though its input never ends:

    cat examples/bench.bin /dev/zero | tmp/halfdecode --rate 1000000 --until 0.00105

SECONDS has to be written like a CSV's time, is rounded down like one, and is on the same scale as the
lines' times. Only frames that begin before it get lines and count toward the exit code. The first sample
or good row with that time or a later one is the *stop*. There the tool stops reading and exits, even if
the pipe stays open. A bad line or a failed read is reported if it's before the stop, and not if it's after.

- A frame that's under way at SECONDS is read until its rest is complete, so it gets its usual line,
  and the stop is that much later. If it's still going 48 gaps after SECONDS, it has too many edges.
  The tool then stops, and the line counts the edges so far.
- The check for a dead data line goes by the samples before SECONDS, and on to the last edge that a line
  counts, if that's later. Its message, and the one for no frames, end in `never changes before --until`.
- **The tool doesn't check that the trace lasts that long.** One that ends sooner gives its usual lines
  and exit code, which may be 0.
- **One damaged time in a CSV can end the run, perhaps as a pass.** A row whose time jumps past SECONDS
  can be the stop, and only the next row would have shown that it's wrong.
- **A second run on the same pipe misses what the first read past its stop,** since input is read in
  pieces. So each verdict needs its own capture.
- SECONDS is the trace's time, and not the wall clock's. A pipe that goes silent before the stop is
  still waited for, as a CSV is while its analyzer has no change to report.

## A file that changes

If a file gets shorter, so that the tool can't read all that it wants, that's a failed read. The exit
code is 2, and for a file named t.bin the message is this:

    halfdecode: "t.bin": it got shorter while it was read

It makes no difference if the file loses only what's already been read, or what's after `--until`'s stop.

**A file that's rewritten while it's read can give a mix of old and new readings, with no warning.** One
that's shortened and then refilled before the tool reaches that place counts as rewritten, and isn't
reported.

A file that grows is read only as far as it had got at the start, with one exception. Standard input
may be a file that's already partly read, as when a script has skipped a header, or that's open for
writing too. That's decoded from where it stands to its end, so **it may be read past its first size.**

To see whether such a file got shorter, the tool looks at /dev/stdin, and it can't tell if the system
hides that. It asks /proc/self/fdinfo/0 how far it had read. Without that, as on any system but Linux,
such a file fails whenever it's shorter at its end than it was at the start, even if all of it had been
read.

## What's proved

Stet proves the statements below for every trace, however its bytes arrive. For a CSV, the trace is the
raw one that its rows stand for. The *wanted* frames are all of them, or with `--until`, those that begin
before SECONDS.

**The input is read as this page says.** The channels, the gap, a raw trace's rate and the time to stop
are those in the options. A CSV's rows are just those that the rules here and in NOTES.md give, with each
time read exactly and then rounded down. The fast scan, which takes 64 samples at a time and jumps between
their edges, finds the same frames as a plain scan of every sample, and so the same words.

**The lines are right.** If the trace is read to its end or its stop with no bad line, and the output can
be written, the output is one line for each wanted frame, in order, and nothing else.

- A line's time is that of its frame's first edge, rounded down to the nanosecond.
- A frame gives a word exactly when it has 48 edges and a known mode. The raw bits on its line are
  the data levels at the edges that its mode dictates, in order.
- Any other frame's line says why it's broken, and has no mode, bits or value.
- A word's line says `sensor fault: NaN` exactly when its bits are a NaN, and then has no value. Every
  other word's line ends in `ok`, and its value is the half-precision number with those bits.
- A wanted frame's line is the same with `--until` as without it, so noise just after SECONDS can still
  break the last one. A frame that goes on for over 48 gaps after SECONDS has too many edges either way,
  but fewer are counted.

**So is the exit code.** In that same case, it's 0 if at least one wanted frame is ok, so is every one but
a first that's cut by the start, and the data is high in one sample and low in another. Otherwise it's 1.
With `--until`, the samples that count are those before SECONDS, and on to the last edge that a line
counts. So data that differs at two edges that lines count is never called dead.

**No line waits for more input.** Whenever the tool waits for more of the trace, it has printed the line
of every frame that a rest has ended, and no others. Nothing later in the trace can change those lines. It
asks for no input after the stop, and what follows the stop makes no difference.

**A failure never looks like a verdict.** If a line or the help can't be written, the exit code is 3 or
141. Otherwise a failed read or a bad line gives 2, unless the stop comes before it. A line is called bad
only if it's the file's first bad one, and the output is then the lines of the frames that a rest had
ended by the last good row. Even after a bad line or a failed read, only wanted frames have lines.

**Nothing overflows.** No index in the tool's own code is out of range, and no arithmetic overflows. The
exception is counts, which are checked as the tool runs: a trace has no more than 2^56 samples, and the
numbers of edges, frames, faults and lines have to fit.

### Where the proofs stop

- They start from the parsed options and the bytes that are read, and end at the bytes that are
  handed to standard output. They trust Stet's library, and assume that memory doesn't run out.
- They say what the tool has printed and which code it gives if it exits, but not that it does exit.
- They assume that the file isn't changed while it's read. They show that an input's end is accepted
  only after the check for a file that got shorter, but not that the check is right.
- They show which number is printed as a value, but not its digits, which Stet's library writes.
- They're about the protocol as src/waveform.stet defines it, and the lines and the verdict as
  src/listing.stet does. NaN is defined in src/reading.stet, time in src/timing.stet, CSV in
  src/csv_format.stet, and `--until` in src/wanted.stet. No proof can say that a real sensor or analyzer
  works that way. That rests on the owner's word, which this page and NOTES.md record.

## What's only tested

- **The command line is only tested.** That covers parsing it, its defaults, the help's text, choosing the
  format, reading standard input when no file is named, and reading SECONDS as a CSV's time.
- **So are a value's digits.** The text of all 65,536 words is compared with a model that works in whole
  numbers.
- **So are the messages** on standard error, which of 3 and 141 a failed write gives, and that no more
  lines are printed once a failed read has been reported.
- **So is noticing that a file got shorter,** and not mistaking one that's left alone or grows for that.
  The tests shorten real files at drawn places, whether named, redirected, partly read or open for writing.
- **So is finishing.** The tests check that the tool exits at the end of a trace, and at the stop with the
  pipe still open, and that a long rest in a CSV takes no time. That memory doesn't grow was only measured.

The tests also run the whole command, as a check on what the proofs take for granted. They compare it with
a model on noisy traces, and compare each drawn capture's answers as raw and as CSV, with and without
`--until` or a bad line. On short traces, they try every sample as the place where the capture begins, a
read ends or fails, the data changes or SECONDS falls. They interrupt a live pipe, and fail each call to
the disk. The built program is run on every word in each mode, on a 4 GiB trace, and on a CSV that spans
the longest possible time.

## Speed

A billion samples from a cached file took 0.2 to 0.4 seconds when frames were 1 ms to 100 µs apart at
24 MHz, and about 2.5 seconds when the clock hardly rested. It used about a megabyte of memory.

A CSV of 19 million rows, or 324 MB, took about 1.7 seconds. One of 150 million rows used under 2 MB.

## Working on the code

`stet prove --thorough` checks the proofs, and `stet test --thorough --scripts` runs all the tests.
NOTES.md has the rules that a change has to keep.

Start with src/main.stet, whose claims are about the whole command. It reads the options that
command_line.stet declares, and runs the read loop in raw_decoding.stet or csv_decoding.stet. Both loops
find frames with scanner.stet, and write their lines with report.stet. Then verdict.stet decides whether
the trace passes, and messages.stet gives the message and the exit code.

A module's own tests are beside it. Those of the whole command are in src/end_to_end/, with a file for
each subject, and they all make their frames with traces.tests. The scripts in test/ run the built program.
