#!/bin/sh
# Tests the output and exit codes of the built program, $PROGRAM. It runs in an empty folder.
set -eu

# Runs a command, saves what it prints in the files out and err, and checks its exit code.
expect_exit() {
  expected_code=$1
  shift
  code=0
  "$@" > out 2> err || code=$?
  if [ "$code" != "$expected_code" ]; then
    echo "$*: expected exit code $expected_code, but got $code: $(cat err)"
    exit 1
  fi
}

expect_text() {
  grep -qF -- "$2" "$1" || { echo "expected '$2' in $1, but got: $(cat "$1")"; exit 1; }
}

printf 'tick 10ms\nlimit 1s\nlayer a\nlengths 2x100 ms\nlocked\n' > scene
expect_exit 0 "$PROGRAM" scene
expect_text out 'As drawn, the scene repeats every 200 ms.'

expect_exit 2 "$PROGRAM" missing
expect_text err 'no such file or folder'

expect_exit 0 "$PROGRAM" --help
expect_text out usage

# The built program may write the file that --csv names.
expect_exit 0 "$PROGRAM" scene --csv sheet.csv
expect_text sheet.csv '10,100,10,100,2'

expect_exit 1 "$PROGRAM" - --limit 199ms < scene
expect_text err 'no length up to 199 ms fits'

# The shell may be the one to open the scene.
cp scene original
expect_exit 2 "$PROGRAM" - --csv scene < scene
cmp scene original

# Pipes and the standard streams aren't replaced, so it doesn't matter what they hold.
ln -s /dev/stdout link
for name in /dev/stdout /dev/fd/1 link /dev/stderr; do
  echo earlier > log
  "$PROGRAM" scene --csv $name >> log 2>&1
  expect_text log earlier
  expect_text log '10,100,10,100,2'
  "$PROGRAM" scene --csv $name 2>&1 | cat > log
  expect_text log '10,100,10,100,2'
done

echo earlier > log
"$PROGRAM" scene --csv /dev/stderr > out 2>> log
expect_text log earlier
expect_text log '10,100,10,100,2'

mkfifo pipe
timeout 60 cat pipe > piped &
expect_exit 0 timeout 60 "$PROGRAM" scene --csv pipe
wait
cmp piped sheet.csv
expect_exit 0 "$PROGRAM" scene --csv /dev/null

# These would replace the file, though it's a standard stream's too.
echo earlier > log
ln -s log link_to_log
expect_exit 2 sh -c '"$0" scene --csv log >> log' "$PROGRAM"
expect_exit 2 sh -c '"$0" scene --csv link_to_log 1< log' "$PROGRAM"
expect_text log earlier
