#!/bin/sh
# Tests the output and exit codes of the built program, $PROGRAM. It runs in an empty folder.
set -eu

# Runs a command, saves what it prints in the files out and err, and checks its exit code.
expect_exit() {
  expected_code=$1
  shift
  code=0
  "$@" > out 2> err || code=$?
  if [ "$code" != "$expected_code" ]; then
    echo "$*: expected exit code $expected_code, but got $code: $(cat err)"
    exit 1
  fi
}

expect_text() {
  grep -qF -- "$2" "$1" || { echo "expected '$2' in $1, but got: $(cat "$1")"; exit 1; }
}

expect_no_text() {
  if grep -qF -- "$2" "$1"; then echo "didn't expect '$2' in $1, but got: $(cat "$1")"; exit 1; fi
}

expect_exit 0 "$PROGRAM" --help
expect_text out usage
expect_exit 2 "$PROGRAM" brief tan
expect_text err 'run navwarn setup'

# A day with the example files, which leaves Tan's second sheet waiting for the last part.
examples=$(dirname "$0")/../examples
expect_exit 0 "$PROGRAM" setup "$examples/roster.json"
expect_exit 0 "$PROGRAM" ingest "$examples/morning.jsonl"
expect_exit 0 "$PROGRAM" brief tan
expect_text out 'Isolated danger buoy unlit.'
expect_text out 'SG-3..4/27'
expect_exit 0 "$PROGRAM" ack tan 1
expect_exit 0 "$PROGRAM" ingest "$examples/afternoon.jsonl"
expect_exit 0 "$PROGRAM" brief tan
expect_text out 'Isolated danger buoy missing.'
expect_text out '== CANCELED (1) =='
expect_no_text out 'Container adrift.'
expect_no_text out 'Wreck'
expect_exit 1 "$PROGRAM" ack tan 1
expect_exit 0 "$PROGRAM" account SG-4/27 'Never issued, says the coordinator'
expect_text out 'No numbers are missing.'

# Twenty feeds and an officer all save at once, and nobody's change is lost.
for serial in $(seq 6 25); do
  printf '{"action":"announce","number":"SG-%d/27","text":"Far","area":{"point":"5-00N 110-00E"}}' \
    "$serial" | "$PROGRAM" ingest - > /dev/null &
done
expect_exit 0 "$PROGRAM" ack tan 2
wait
expect_exit 0 "$PROGRAM" list
expect_text out '22 warnings in force.'
expect_exit 0 "$PROGRAM" brief tan
expect_text out 'No changes in your sectors.'
