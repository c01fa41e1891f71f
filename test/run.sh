#!/bin/sh
# Runs the built program, $PROGRAM, on the example.
set -eu
tests=$(dirname "$0")
home=$tests/../examples/home.closet

# Takes the exit code, the name of the file with the output, and then the program's arguments.
expect() {
  expected_code=$1
  expected_output=$tests/expected/$2
  shift 2
  code=0
  "$PROGRAM" "$@" > out || code=$?
  diff "$expected_output" out
  [ "$code" = "$expected_code" ] || { echo "$*: exit code $code, not $expected_code"; exit 1; }
}

expect 1 check.txt check "$home"
expect 0 run.txt run "$home" '10m isolate nuc'

# README.md shows those two as they print. This takes the command, and the file with its output.
expect_in_readme() {
  awk -v command="\$ tmp/main $1" '/^```/ { shown = 0 } shown; $0 == command { shown = 1 }' \
    "$tests/../README.md" | diff "$tests/expected/$2" -
}

expect_in_readme 'check examples/home.closet' check.txt
expect_in_readme "run examples/home.closet '10m isolate nuc'" run.txt

# A report that can't be written is an error, whatever it would have said.
code=0
"$PROGRAM" check "$home" > /dev/full 2> complaint || code=$?
[ "$code" = 101 ] || { echo "a lost report: exit code $code, not 101"; exit 1; }
grep -q "couldn't write" complaint
