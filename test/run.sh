#!/bin/sh
# Tests the output and exit codes of the built program, $PROGRAM. It runs in an empty folder.
set -eu

# Runs a command, saves what it prints in the files out and err, and checks its exit code.
expect_exit() {
  expected_code=$1
  shift
  code=0
  "$@" > out 2> err || code=$?
  if [ "$code" != "$expected_code" ]; then
    echo "$*: expected exit code $expected_code, but got $code: $(cat err)"
    exit 1
  fi
}

expect_text() {
  grep -qF -- "$2" "$1" || { echo "expected '$2' in $1, but got: $(cat "$1")"; exit 1; }
}

cp "$(dirname "$0")"/../examples/*.json .

expect_exit 0 "$PROGRAM" check satellite.json
expect_text out 'power, attitude, command'

expect_exit 0 "$PROGRAM" plan satellite.json --failed payload
expect_text out 'science: sample needs a computer that reaches magnetometer, and none does'

expect_exit 0 "$PROGRAM" plan taking-turns.json --failed obc-b
expect_text out 'capture, compress'

expect_exit 0 "$PROGRAM" schedule taking-turns.json --failed obc-b
expect_text out 'Cycle 2'

expect_exit 0 "$PROGRAM" survey satellite.json
expect_text out 'obc-a, obc-b    attitude, command'

expect_exit 0 "$PROGRAM" run satellite.json bad-day.json
expect_text out 'obc-a down (1), uplink warming up (3)'

# README.md's example prints just what it shows.
sed -n '/^\$ tmp\/main run /,/^```$/p' "$(dirname "$0")/../README.md" | sed '1d;$d' > shown
expect_exit 0 "$PROGRAM" run pair.json one-failure.json
diff shown out

expect_exit 2 "$PROGRAM" check missing
expect_text err 'no such file or folder'

if [ -c /dev/full ]; then
  expect_exit 3 sh -c '"$PROGRAM" check satellite.json > /dev/full'
  expect_text err 'output was lost'
fi

expect_exit 0 "$PROGRAM" --help
expect_text out usage
