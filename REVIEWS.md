# Reviews

## Independent review, 2027-01-07

Tried on the built program:
- 600 generated traces with 7,471 frames, against a model written for the review, with every channel,
  odd rates, rests a sample either side of the gap, and cut ends. All the lines and exit codes agreed.
- Odd spellings and limits of `--rate` and `--gap`. Links, named pipes, sockets, terminals, and closed,
  full, nonblocking or stalled streams. A file that's cut, renamed over, removed, extended or rewritten
  while it's read. Signals.
- CSV, VCD, gzip, two bytes for each sample, and the tool's own output as a trace. Each exits with 1.
- 200 million edges with no rest took 0.8 s, and 20 million lone edges took 3 s.

### Bugs
1. **On a pipe, a frame that has ended gets no line until the next begins, and Ctrl-C loses it.**

       (cat examples/bench.bin; head -c 1000000 /dev/zero; sleep 3) |
         timeout -s INT 2 tmp/halfdecode --rate 1000000

   This should print all six lines. The clock has rested for 10,000 gaps since the last frame, and
   NOTES.md says that no frame is lost. It printed five, without the reading of 21.625. So a live
   capture is always a reading behind, and the last one before a sensor goes quiet is never shown.
   This is now fixed.

### Gaps, and what the owner decided
SPEC.md allowed each of these. The first four gave a wrong reading that said `ok`, with exit code 0.
The owner had 1 and 6 mended and kept the other six, which NOTES.md has as rules.

1. **The wrong data channel, or a loose data probe, reads as zeros.** With `--data 5`, each whole frame
   of examples/bench.bin is `rising 0x0000 0 ok`. Mended: a data line that never changes now gets a
   message and exit code 1.
2. **Any 48 edges pass for a frame.** A frame of 21.5 read as 0.0032958984 when it lost a pulse and
   gained one, and as -0.0032958984 when it had an extra pulse and the capture began after its first.
   With a gap that's too long, the ends of two cut frames made 0.34375. Kept.
3. **The data is read in the sample that shows the edge.** If the sensor moves to its next bit within
   that sample, every bit is off by one, and 21.5 reads as -0.0032958984. Kept.
4. **A file that changes while it's read is noticed only if it shrinks.** One that was rewritten in
   place gave 1,098 readings of the old capture and 18,902 of the new. One that grew from 20,000 frames
   to 40,000 gave the first 20,000. Kept.
5. **A rest within a sample of the gap may not end a frame,** since the gap is rounded up. At 3.125 MHz
   with the default gap, 20 frames with rests of exactly 100 µs gave 6 readings, and the others ran
   together as broken. `--gap 99us` gave all 20. Kept.
6. **`--gap` is in whole microseconds.** Frames that are 0.8 µs apart can't be separated, and `1.5us`
   or `500ns` was refused with a message that didn't say why. Mended: they're still refused, and the
   message and `--help` now say why.
7. **An infinity is `ok`, and so is a status byte with any of its upper six bits set.** Kept.
8. **Negative zero prints as `0`,** and 83 tiny negative values push the fault one place to the right.
   That matters only to a script that needs the sign of zero, or cuts lines by position. Kept.

## Second independent review, 2027-01-07, after CSV and `--until`

Tried on the built program:
- 6,000 generated traces, half raw and half CSV, against a model written for the review. Most had
  `--until` on or beside an edge, a rest's end or the bound of 48 gaps, and some had a bad line. Each was
  read from a file, and from a pipe in uneven pieces that stayed open after the stop. All the times, bits,
  faults and exit codes agreed, and the file and the pipe gave the same output.
- Odd spellings and limits of `--until`, with the largest `--rate` and `--gap`, and odd file names.
- `--until` on named and nonblocking pipes, a terminal that hangs up, a socket that's reset, and a file
  that's cut or extended while it's read. Signals before the stop.
- CSV that's repeated, UTF-16, gzipped or ended by CRs, or has decimal commas, two headers or no times,
  and the tool's own output. Each is refused at a line, with exit code 2.
- 200 MB of rows with 4,000 fields, of times with 4,000 decimals, or of empty lines, and 5 million rows
  that are each a frame. Each took under 2 s and 2 MB, with `--until` and without.

### Bugs
None found.

### Gaps, for the owner to decide
README.md and NOTES.md allow each of these. The first two give exit code 0 with no warning, and the
others fail a good sensor or give no verdict. Below, `one` stands for `head -90 examples/bench.csv`,
which is a good frame from -0.0002 to -0.000012.

1. **One damaged time can end a CSV early, as a pass.** A row that jumps ahead reaches SECONDS, and only
   the next row would show that it's wrong. This prints one line and exits with 0, so the NaN and the
   broken frame in the next 2 ms are never seen. Without `--until`, it exits with 2 at line 92.

       sed '91s/^0/9/' examples/bench.csv | tmp/halfdecode --format csv --until 2

2. **A sensor that dies after one frame passes.** This has one reading and then two seconds of nothing,
   and exits with 0. So does a capture that ends there, as the ticket asked, or a file that's still being
   written. A test station has to count the lines as well.

       (head -c 500 examples/bench.bin; cat /dev/zero) | tmp/halfdecode --rate 1000000 --until 2

3. **What comes just after SECONDS can fail a frame that had all its edges before it.** The tool reads on
   until that frame's rest is complete, where the ticket says to stop. The owner has kept this.
   With `--format csv --until 0`:
   - `one`, and then noise in the rows `0.00005,1,0` and `0.00006,0,0`, gives `too many edges (50, not
     48)` and exit code 1. So to leave out a switch-off, put SECONDS before the last frame if the noise
     comes within a gap of it.
   - `one`, `0.00005,0,0` and a line of junk gives no reading and exit code 2, though a good row had
     reached SECONDS.
   - `one` and `0.00005,0,0`, on a pipe that then stays silent, gives no line and doesn't exit.
4. **A live CSV from a dead sensor gets no verdict.** Its analyzer sends no row, so SECONDS never comes.
   With `one` on an open pipe and `--until 0.0001`, the tool printed nothing and waited until it was
   killed. A test station needs its own timeout.
5. **A good reading can come with "the data never changes".** That's when SECONDS is in the first frame,
   before the data's first change. `--until -0.000199 examples/bench.csv` prints `21.5  ok`, and then that
   message, with exit code 1. The ticket asked for this. It's since been mended.

## Third independent review, 2027-01-07, where the second didn't look

Tried on the built program:
- Every word in each mode, with the clock resting low and high, and the opposite bit on each unused edge.
  The bits, times and values agreed with Python's half floats, and no value had a digit to spare.
- The build from before `--until`, on both examples cut at every byte and on 6,000 damaged CSVs. The
  answers were the same. So was the speed, within the noise, on dense and sparse raw traces and on CSV.
- 1,500 gaps spelled in four units, each with edges a nanosecond short of the gap and exactly at it.
- Waits of 330 seconds: in a pipe, for a named pipe's writer, and for the output's reader.
- A file that's cut or extended while it's read as standard input, from its start or from partway.
- Files in /proc and /sys, devices, CSV typed at a terminal, a closed or full standard error, low limits on
  the stack, open files and file size, stopping and continuing, and four runs that share one log.

### Bugs
1. **A file on standard input that's already partly read can shrink unnoticed, and then pass.** It's
   rare, since it takes a script that skips a preamble or a header, and a file that's cut meanwhile, as
   by the next export. Here the file's only faults are at its end:

       python3 -c "b = open('examples/bench.bin', 'rb').read(); open('tmp/t', 'wb').write(b[:1300] * 20000 + b)"
       (head -c 1 > /dev/null; tmp/halfdecode --rate 1000000; echo "exit $?" >&2) < tmp/t |
         (sleep 1; : > tmp/t; wc -l)

   This should exit with 2. README.md says that a file "that shrinks gives exit code 2", and NOTES.md's
   rule 6 is that incomplete output never comes with 0 or 1. It printed 1,257 of the 60,006 lines, gave no
   message, and exited with 0. With `head -c 0` it exits with 2, and with no cut, 1. The cut is also missed
   with `--until`, and in a CSV whose header was skipped. And such a file is read past its first size if it
   grows, where README.md says that it's "read only as far as it had got at the start".
   The cut is now noticed, and README.md says which files are read past their first size.

### Gaps, for the owner to decide
README.md and NOTES.md allow each of these. The first two give a wrong reading that says `ok`, with exit
code 0. The owner has since had 3 and 5 mended.

1. **One lost row of a CSV can change a reading.** The next row shows the clock's new level too, so the
   edge moves there and takes the next bit, and there are still 48. Of the 88 rows that can be dropped from
   the example's first frame, 18 gave a wrong reading, 8 broke the frame and 62 left its reading alone. This
   prints `-21.5  ok` for 21.5:

       sed 27d examples/bench.csv | tmp/halfdecode --format csv --until 0

2. **A data line that dies partway passes.** This has it low after the first frame. The next three read as
   `0  ok`, including the one that was a NaN. Counting the lines doesn't catch it.

       (head -c 500 examples/bench.bin; tail -c +501 examples/bench.bin | head -c 1200 | tr '\2\3' '\0\1') |
         tmp/halfdecode --rate 1000000

3. **A live capture that begins inside a frame fails a good sensor.** `--until` finishes a frame at the
   stop, but nothing leaves out one that the start cuts. With the example's timing, 188 of 400 starting
   points gave exit code 1. So a test station has to start its capture in a rest, or before the sensor.
   This begins with `too few edges (22, not 48)`:

       tail -c +301 examples/bench.bin | tmp/halfdecode --rate 1000000 --until 0.001

4. **A second run on the same pipe misses whatever the first read past its stop.** Here the first takes the
   other three frames, with both faults, and the second says that the clock never changes. So each verdict
   needs its own capture.

       cat examples/bench.bin |
         (tmp/halfdecode --rate 1000000 --until 0.00105; tmp/halfdecode --rate 1000000)

5. **When a file is seen to shrink, the message is `it's busy`.** The exit code is rightly 2, but the words
   don't tell a technician that the capture was cut.
