# halfdecode

Decodes a logic analyzer's capture of the sensor's clock and data lines into 16-bit float readings.

    stet build -o tmp/halfdecode
    tmp/halfdecode --rate 1000000 examples/bench.bin

It prints a line for each frame, with its time in seconds, clock mode, raw bits, value and fault:

    0.000200000  rising   0x4d60             21.5  ok
    0.000600000  falling  0x63e9           1012.5  ok
    0.001000000  shifted  0xc920           -10.25  ok
    0.001400000  rising   0x7e00                -  sensor fault: NaN
    0.001800000  -        -                     -  broken: too few edges (46, not 48)
    0.002200000  shifted  0x4d68           21.625  ok

Export the trace as raw binary, with a byte for each sample, in which bit N is channel N. Name the
file, or pipe it in. It's read a piece at a time, so it needn't fit in memory.

| Option | Meaning | Default |
|-|-|-|
| `--rate HZ` | Samples per second | Required |
| `--clock N` | The clock's channel, from 0 to 7 | 0 |
| `--data N` | The data's channel, from 0 to 7 | 1 |
| `--gap TIME` | How long the clock has to rest to end a frame, such as `20us` or `2ms` | `100us` |

The gap has to be longer than half a clock period, and no longer than the rest between frames. If
it's too short, frames have too few edges, and if it's too long, they have too many.

The exit code is 0 if every frame is ok, 1 if any has a fault or there are none, 2 for a wrong option
or a trace that can't be read, and 3 if the output can't be written.

## A frame

A frame is 24 clock pulses, or 48 edges: a status byte and then the word, each most significant bit
first. The status byte is sampled on rising edges, and its lowest two bits say how the word is.

| Bits | Mode | The word's first bit | Its other 15 |
|-|-|-|-|
| 00 | rising | Rising edge | Rising edge |
| 01 | falling | Falling edge | Falling edge |
| 10 | shifted | Falling edge | Rising edge |
| 11 | Unknown, so the frame is broken | | |

There's no checksum, so noise on the data line can give a wrong reading that says `ok`. So can a
frame that both loses a clock pulse and gains one.

## What's proved

- Each burst of clock edges between two rests gives exactly one frame, in order, however the trace
  is cut into pieces.
- A frame gives a word exactly when it has 48 edges and a known mode. With fewer or more edges, it's
  classed as broken.
- A word's bits are the data levels at the edges that its mode dictates, in order.
- A word is classed as a sensor fault exactly when its bits are a NaN, and then has no value.
- The fast scan, which takes 64 samples at a time and jumps between their edges, gives the same
  frames as the plain scan of every sample, and so the same words.

src/waveform.stet defines those terms, apart from NaN, which is in src/reading.stet.

## What's only tested

Reading the options and the trace, turning sample counts into times, the text of each line (including
the printed value), and the exit codes. The tests compare the whole command with a model on noisy
traces, and run all 65,536 words in each mode through the built program.

At run time it checks that a trace has no more than 2^56 samples.

## Speed

A billion samples from a cached file took 0.2 to 0.4 seconds when frames were 1 ms to 100 µs apart at
24 MHz, and about 2.5 seconds when the clock hardly rested. It used about a megabyte of memory.
