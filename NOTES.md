# Notes

## Open questions
SPEC.md doesn't give the sensor's protocol or the trace's format, so these were decided here.

1. **Where is the status byte?** It's taken to be the first 8 bits of every frame, always sampled
   on the rising edge, so a whole frame has 24 clock pulses, or 48 edges. Its lowest two bits are
   the mode: 0 is rising, 1 is falling and 2 is shifted.
2. **What is the shifted first bit opposite to?** The word's first bit is taken on the falling edge
   of its pulse, and the other 15 on the rising edge.
3. **What separates frames?** There's no select line, so a frame ends when the clock rests. The
   rest is 100 microseconds or more, unless `--gap` gives another.
4. **What does the analyzer export?** Raw binary, with a byte for each sample and a bit for each
   channel. It has no times in it, so `--rate` is required. CSV and VCD aren't read.

## Rules that must always hold
1. The bits of a word are exactly the data levels at the edges that its frame's mode dictates, most
   significant first.
2. A frame with too few or too many edges is reported as broken, and gives no reading.
3. A NaN is reported as a sensor fault, and never as a number.
4. The fast decoder gives the same words as a plain scan of every sample.
5. No frame is lost or reported twice, and a broken frame doesn't spoil the next one.
