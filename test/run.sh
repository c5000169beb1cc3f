#!/bin/sh
# Tests the output and exit codes of the built program, $PROGRAM. It runs in an empty folder.
set -eu
sample="$(dirname "$0")/../examples/bench.bin"

# Runs a command, saves what it prints in the files out and err, and checks its exit code.
expect_exit() {
  expected_code=$1
  shift
  code=0
  "$@" > out 2> err || code=$?
  if [ "$code" != "$expected_code" ]; then
    echo "$*: expected exit code $expected_code, but got $code: $(cat err)"
    exit 1
  fi
}

expect_text() {
  grep -qF -- "$2" "$1" || { echo "expected '$2' in $1, but got: $(cat "$1")"; exit 1; }
}

cat > expected <<'END'
0.000200000  rising   0x4d60             21.5  ok
0.000600000  falling  0x63e9           1012.5  ok
0.001000000  shifted  0xc920           -10.25  ok
0.001400000  rising   0x7e00                -  sensor fault: NaN
0.001800000  -        -                     -  broken: too few edges (46, not 48)
0.002200000  shifted  0x4d68           21.625  ok
END
expect_exit 1 "$PROGRAM" --rate 1000000 "$sample"
diff expected out

head -c 1300 "$sample" | expect_exit 0 "$PROGRAM" --rate 1000000
head -n 3 expected | diff - out

# The message about a dead data line comes after the frames' lines.
head -c 1300 "$sample" | expect_exit 1 sh -c '"$0" --rate 1000000 --data 5 2>&1' "$PROGRAM"
diff - out <<'END'
0.000200000  rising   0x0000                0  ok
0.000600000  rising   0x0000                0  ok
0.001000000  rising   0x0000                0  ok
halfdecode: the data, on channel 5, never changes
END

# The same capture as CSV, with its trigger after the first frame, as README.md shows.
csv="$(dirname "$0")/../examples/bench.csv"
expect_exit 1 "$PROGRAM" "$csv"
diff - out <<'END'
-0.000200000  rising   0x4d60             21.5  ok
0.000200000  falling  0x63e9           1012.5  ok
0.000600000  shifted  0xc920           -10.25  ok
0.001000000  rising   0x7e00                -  sensor fault: NaN
0.001400000  -        -                     -  broken: too few edges (46, not 48)
0.001800000  shifted  0x4d68           21.625  ok
END

# The message about a bad line comes after the frames' lines.
sed '100s/,/;/' "$csv" | expect_exit 2 sh -c '"$0" --format csv 2>&1' "$PROGRAM"
diff - out <<'END'
-0.000200000  rising   0x4d60             21.5  ok
halfdecode: line 100: the first row has 3 fields, and this one has 2
END

# --until gives a verdict on a pipe that never ends, and finishes the third frame, as README.md shows.
cat "$sample" /dev/zero | expect_exit 0 "$PROGRAM" --rate 1000000 --until 0.00105
head -n 3 expected | diff - out
expect_exit 0 "$PROGRAM" --rate 1000000 --until 0.00105 "$sample"
head -n 3 expected | diff - out

# The data first changes after this time, but in the frame that's under way.
expect_exit 0 "$PROGRAM" --until -0.000199 "$csv"
diff /dev/null err
echo '-0.000200000  rising   0x4d60             21.5  ok' | diff - out

# A capture that begins inside a frame can pass.
tail -c +301 "$sample" | expect_exit 0 "$PROGRAM" --rate 1000000 --until 0.001
diff /dev/null err
diff - out <<'END'
0.000004000  -        -                     -  broken: too few edges (22, not 48)
0.000300000  falling  0x63e9           1012.5  ok
0.000700000  shifted  0xc920           -10.25  ok
END

# It exits even if the pipe is open and silent. This shell keeps the writing end.
mkfifo live
exec 3<> live
cat "$csv" >&3
expect_exit 0 "$PROGRAM" --format csv --until -0.0001 < live
echo '-0.000200000  rising   0x4d60             21.5  ok' | diff - out
exec 3>&-

# Nor does it wait for a clock that never rests. These samples are a 1 and an LF, in turn.
yes 1 | expect_exit 1 "$PROGRAM" --rate 1000000 --until 2
echo '0.000001000  -        -                     -  broken: too many edges (2004799, not 48)' |
  diff - out

# A line that never ends isn't read to its end.
expect_exit 2 "$PROGRAM" --format csv < /dev/zero
echo 'halfdecode: line 1: it has more than 4096 bytes' | diff - err

expect_exit 2 "$PROGRAM" --rate 1000000 missing
expect_text err 'no such file or folder'

expect_exit 0 "$PROGRAM" --help
expect_text out usage

if [ -w /dev/full ]; then
  expect_exit 3 sh -c '"$0" --rate 1000000 "$1" > /dev/full' "$PROGRAM" "$sample"
  expect_text err 'the output is incomplete'

  expect_exit 3 sh -c '"$0" "$1" > /dev/full' "$PROGRAM" "$csv"
  expect_text err 'the output is incomplete'

  # A failed write isn't blamed on a dead data line.
  expect_exit 3 sh -c '"$0" --rate 1000000 --data 5 "$1" > /dev/full' "$PROGRAM" "$sample"
  echo 'halfdecode: the output is incomplete: "standard output": the disk is full' | diff - err

  expect_exit 3 sh -c '"$0" --help > /dev/full' "$PROGRAM"
  echo 'halfdecode: the output is incomplete: "standard output": the disk is full' | diff - err
fi

# Standard output is closed.
expect_exit 3 sh -c '"$0" -h >&-' "$PROGRAM"
expect_text err 'the output is incomplete'
