#!/usr/bin/env python3
"""Changes a file while the built program, $PROGRAM, is reading it, and checks the verdict.

If the change leaves all of the wanted trace to be read, the answer is the one that a pipe gives.
Otherwise the exit code is 2, the message says so, and each line is one of that answer's.
"""
import itertools
import os
import random
import select
import subprocess

WAYS = ["named", "redirected", "open to write", "one byte skipped", "much skipped"]
SKIPPED = {"one byte skipped": 1, "much skipped": 1 << 20}

# These lone edges are in the first piece that's read, and have more lines than the output's pipe
# holds. So the program waits there until the file has been changed.
OPENING = b"\0\0\1\1" * 75 + bytes(4)
FRAME = b"\1\0" * 23 + b"\3\2" + bytes(4)
FAULTY_FRAME = FRAME[2:]  # It's a pulse short.


def usual_trace(frames):
    return OPENING + FRAME * frames


def exported(format, samples):
    if format == "raw":
        return samples
    return b"".join(b"0.%06d,%d,%d\n" % (n, s & 1, s >> 1) for n, s in enumerate(samples))


class Capture:
    """A file in which sample N is at N microseconds. `stop` is a sample in a rest, or None."""

    def __init__(self, format, samples, stop=None, name='a "capture"'):
        self.name = name
        self.command = [os.environ["PROGRAM"], "--format", format, "--gap", "2us"]
        if format == "raw":
            self.command += ["--rate", "1000000"]
        if stop is not None:
            self.command += ["--until", "0.%06d" % stop]
        self.contents = exported(format, samples)
        self.wanted_size = len(exported(format, samples if stop is None else samples[: stop + 1]))
        piped = subprocess.run(self.command, input=self.contents, capture_output=True)
        self.answer = (piped.returncode, piped.stdout, piped.stderr)


def run_and_change(capture, way, change, later_change=None):
    """Calls `change` with the file and the offset of its trace, once that's begun to be read.

    `later_change` comes after 1,000 lines.
    """
    start, mode = SKIPPED.get(way, 0), "r+b" if way == "open to write" else "rb"
    name = capture.name
    with open(name, "w+b", buffering=0) as file, open(name, mode, buffering=0) as stdin:
        file.write(b"\1" * start + capture.contents)
        stdin.seek(start)
        run = subprocess.Popen(
            capture.command + ([name] if way == "named" else []),
            stdin=subprocess.DEVNULL if way == "named" else stdin,
            stdout=subprocess.PIPE,
            stderr=subprocess.PIPE,
            bufsize=0,
            pipesize=4096,
        )
        assert select.select([run.stdout], [], [], 60)[0]
        change(file, start)
        first_lines = b""
        if later_change:
            first_lines = b"".join(itertools.islice(run.stdout, 1000))
            later_change(file, start)
        stdout, stderr = run.communicate(timeout=60)
    return run.returncode, first_lines + stdout, stderr


def expect_whole(capture, way, change):
    answer = run_and_change(capture, way, change)
    assert answer == capture.answer, (capture.command[1:], way, answer[0], answer[2])


def expect_failure(capture, way, change):
    check_failure(run_and_change(capture, way, change), capture, way)


def check_failure(answer, capture, way):
    code, stdout, stderr = answer
    name = capture.name.encode().replace(b'"', rb"\x22") if way == "named" else b"standard input"
    message = b'halfdecode: "%s": it got shorter while it was read\n' % name
    assert (code, stderr) == (2, message), (capture.command[1:], way, code, stderr)
    assert stdout.endswith(b"\n") and capture.answer[1].startswith(stdout)


def shorten_to(size):
    return lambda file, start: file.truncate(start + size)


def empty(file, _):
    file.truncate(0)


def add(more):
    return lambda file, _: file.write(more)


def remove(file, _):
    os.remove(file.name)


def replace_by(size):
    def change(file, _):
        os.remove(file.name)
        with open(file.name, "wb") as other:
            other.truncate(size)

    return change


def both(first, second):
    return lambda file, start: (first(file, start), second(file, start))


def shrinking_fails_just_if_it_takes_some_of_the_wanted_trace(format, rng):
    stop = len(OPENING) + len(FRAME) * rng.randrange(1000, 2000) - 1
    captures = [Capture(format, usual_trace(3000), at) for at in [None, stop]]
    for capture, way in itertools.product(captures, WAYS):
        size, wanted_size = len(capture.contents), capture.wanted_size
        for kept in [0, 1, wanted_size - 1, *rng.sample(range(wanted_size), 8)]:
            expect_failure(capture, way, shorten_to(kept))
        for kept in [wanted_size, size, rng.randint(wanted_size, size)]:
            expect_whole(capture, way, shorten_to(kept))

        # What counts is the file that was opened, whatever has its name by now.
        expect_failure(capture, way, empty)
        for move in [remove, replace_by(1), replace_by(2 * size)]:
            expect_whole(capture, way, move)
            expect_failure(capture, way, both(move, empty))


def a_file_whose_only_fault_is_lost_does_not_pass():
    capture = Capture("raw", bytes(4) + FRAME * 60_000 + FAULTY_FRAME, name="t.bin")
    assert capture.answer[0] == 1
    for way in WAYS:
        expect_failure(capture, way, empty)


def the_frames_that_are_left_all_get_their_lines():
    count, quiet = 50_000, bytes(1 << 20)
    kept = bytes(4) + FRAME * count + quiet
    capture = Capture("raw", kept + quiet + FRAME)
    for way in WAYS:
        answer = run_and_change(capture, way, shorten_to(len(kept)))
        check_failure(answer, capture, way)
        assert answer[1].count(b"\n") == count, way


def shrinking_takes_nothing_once_all_is_read(format):
    for way in WAYS:
        expect_whole(Capture(format, usual_trace(0)), way, empty)


def a_file_that_grows_is_read_to_its_first_size_or_its_end(format):
    first, grown = Capture(format, usual_trace(100)), Capture(format, usual_trace(6000))
    grow = add(grown.contents[len(first.contents) :])
    for way in WAYS:
        if way in ["named", "redirected"]:
            expect_whole(first, way, grow)
        else:
            assert run_and_change(first, way, grow) == grown.answer

            # By then it's been read past its first size.
            for shorten in [empty, shorten_to(len(first.contents) + 1)]:
                check_failure(run_and_change(first, way, grow, shorten), grown, way)


for format in ["raw", "csv"]:
    shrinking_fails_just_if_it_takes_some_of_the_wanted_trace(format, random.Random(format))
    shrinking_takes_nothing_once_all_is_read(format)
    a_file_that_grows_is_read_to_its_first_size_or_its_end(format)

a_file_whose_only_fault_is_lost_does_not_pass()
the_frames_that_are_left_all_get_their_lines()
