#!/bin/sh
# Tests the output and exit codes of the built program, $PROGRAM. It runs in an empty folder.
set -eu

# Runs a command, saves what it prints in the files out and err, and checks its exit code.
expect_exit() {
  expected_code=$1
  shift
  code=0
  "$@" > out 2> err || code=$?
  if [ "$code" != "$expected_code" ]; then
    echo "$*: expected exit code $expected_code, but got $code: $(cat err)"
    exit 1
  fi
}

expect_text() {
  grep -qF -- "$2" "$1" || { echo "expected '$2' in $1, but got: $(cat "$1")"; exit 1; }
}

printf 'tick 10ms\nlimit 1s\nlayer a\nlengths 2x100 ms\nlocked\n' > scene
expect_exit 0 "$PROGRAM" scene
expect_text out 'As drawn, the scene repeats every 200 ms.'

expect_exit 2 "$PROGRAM" missing
expect_text err 'no such file or folder'

expect_exit 0 "$PROGRAM" --help
expect_text out usage

# The built program may write the file that --csv names.
expect_exit 0 "$PROGRAM" scene --csv sheet.csv
expect_text sheet.csv '10,100,10,100,2'

expect_exit 1 "$PROGRAM" - --limit 199ms < scene
expect_text err 'no length up to 199 ms fits'

# The shell may be the one to open the scene.
cp scene original
expect_exit 2 "$PROGRAM" - --csv scene < scene
cmp scene original
