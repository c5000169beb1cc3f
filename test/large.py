#!/usr/bin/env python3
"""Runs long traces through the built program, $PROGRAM, and checks every line that it prints."""
import math
import os
import struct
import subprocess

RATE = 24_000_000
REST = bytes(24)  # One microsecond.
COMMAND = [os.environ["PROGRAM"], "--rate", str(RATE), "--gap", "1us"]
MODES = ["rising", "falling", "shifted"]


def pulses(byte, is_on_falling):
    """Returns eight pulses. The edge that a bit isn't sampled on sees its opposite."""
    samples = bytearray()
    for n in range(8):
        bit = byte >> (7 - n) & 1
        at_rising = bit ^ is_on_falling(n)
        samples += bytes([1 + 2 * at_rising, 2 * (1 - at_rising)])
    return bytes(samples)


ON_RISING = [pulses(byte, lambda n: False) for byte in range(256)]
ON_FALLING = [pulses(byte, lambda n: True) for byte in range(256)]
FIRST_ON_FALLING = [pulses(byte, lambda n: n == 0) for byte in range(256)]


def frame(mode, word):
    high = [ON_RISING, ON_FALLING, FIRST_ON_FALLING][mode]
    low = [ON_RISING, ON_FALLING, ON_RISING][mode]
    return ON_RISING[mode] + high[word >> 8] + low[word & 255]


def seconds(nanoseconds):
    return "-" * (nanoseconds < 0) + "%d.%09d" % divmod(abs(nanoseconds), 10**9)


def check(line, start, mode, word, rate=RATE):
    time, mode_name, bits, value, fault = line.split(maxsplit=4)
    assert time == seconds(start * 10**9 // rate), line
    assert (mode_name, bits) == (MODES[mode], f"0x{word:04x}"), line
    (expected,) = struct.unpack(">e", word.to_bytes(2, "big"))
    if math.isnan(expected):
        assert (value, fault) == ("-", "sensor fault: NaN"), line
    else:
        # The value is printed with the digits that single precision needs.
        assert struct.unpack("f", struct.pack("f", float(value))) == (expected,), line
        assert fault == "ok", line


def every_word_in_every_mode():
    sent = [(mode, word) for word in range(1 << 16) for mode in range(3)]
    with open("trace", "wb") as trace:
        trace.writelines(REST + frame(mode, word) for mode, word in sent)
    run = subprocess.run(COMMAND + ["trace"], capture_output=True, text=True)
    lines = run.stdout.splitlines()
    assert (run.returncode, run.stderr, len(lines)) == (1, "", len(sent)), run.stderr
    for n, (line, (mode, word)) in enumerate(zip(lines, sent)):
        check(line, n * (len(REST) + 48) + len(REST), mode, word)


def more_samples_than_32_bits_can_count():
    quiet, count = bytes(1 << 20), 4100  # Together these are a little over 2^32 samples.
    run = subprocess.Popen(COMMAND, stdin=subprocess.PIPE, stdout=subprocess.PIPE)
    for _ in range(count):
        run.stdin.write(quiet)
    output, _ = run.communicate(frame(2, 0xC920))
    assert run.returncode == 0
    (line,) = output.decode().splitlines()
    check(line, count * len(quiet), 2, 0xC920)


def until_a_sample_that_32_bits_cannot_count():
    # The time is a sample into the first frame, and the pipe stays open after the second.
    quiet, count = bytes(1 << 20), 4100  # Together these are a little over 2^32 samples.
    start = count * len(quiet)
    until = ["--until", seconds((start + 1) * 10**9 // RATE)]
    run = subprocess.Popen(COMMAND + until, stdin=subprocess.PIPE, stdout=subprocess.PIPE)
    for _ in range(count - 1):
        run.stdin.write(quiet)
    run.stdin.write(quiet[1:] + b"\2")  # The data's first change is past 32 bits too.
    run.stdin.write(frame(2, 0xC920) + REST + frame(0, 0x7E00))
    run.stdin.flush()
    assert run.wait(timeout=60) == 0
    (line,) = run.stdout.read().decode().splitlines()
    check(line, start, 2, 0xC920)
    run.stdin.close()


def every_word_in_a_csv_that_spans_the_longest_time():
    # Five minutes pass between frames, and the first and last rows have the most extreme times.
    sent = [((word - 0x8000) * 305_123_456_789, word % 3, word) for word in range(1 << 16)]
    with open("trace.csv", "w") as trace:
        trace.write("Time [s],Channel 0,Channel 1\n-9999999.9999999999,0,0\n")
        for start, mode, word in sent:
            for edge, sample in enumerate(frame(mode, word)):
                trace.write(f"{seconds(start + edge)},{sample & 1},{sample >> 1}\n")
        trace.write("9999999.9999999999,1,0")
    run = subprocess.run([os.environ["PROGRAM"], "trace.csv"], capture_output=True, text=True)
    *lines, last = run.stdout.splitlines()
    assert (run.returncode, run.stderr, len(lines)) == (1, "", len(sent)), run.stderr
    for line, (start, mode, word) in zip(lines, sent):
        check(line, start, mode, word, rate=10**9)
    assert last.startswith("9999999.999999999  - ") and last.endswith("(1, not 48)"), last

    # The last frame before this time is under way at it.
    until = ["--until", seconds(sent[-2][0] + 1)]
    run = subprocess.run([os.environ["PROGRAM"], *until, "trace.csv"], capture_output=True, text=True)
    assert (run.returncode, run.stderr) == (1, "") and run.stdout.splitlines() == lines[:-1]


every_word_in_every_mode()
every_word_in_a_csv_that_spans_the_longest_time()
more_samples_than_32_bits_can_count()
until_a_sample_that_32_bits_cannot_count()
