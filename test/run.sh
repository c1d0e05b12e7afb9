#!/bin/sh
# Tests the output and exit codes of the built program, $PROGRAM. It runs in an empty folder.
set -eu

# Runs a command, saves what it prints in the files out and err, and checks its exit code.
expect_exit() {
  expected_code=$1
  shift
  code=0
  "$@" > out 2> err || code=$?
  if [ "$code" != "$expected_code" ]; then
    echo "$*: expected exit code $expected_code, but got $code: $(cat err)"
    exit 1
  fi
}

expect_text() {
  grep -qF -- "$2" "$1" || { echo "expected '$2' in $1, but got: $(cat "$1")"; exit 1; }
}

cat > tasks <<'END'
editor: run 2ms, wait 60ms, repeat 50
compiler: run 3s
END

expect_exit 0 "$PROGRAM" run tasks --slices 5ms,20ms
expect_text out 'Computing  3.1s'

expect_exit 2 "$PROGRAM" run missing --slices 5ms
expect_text err 'no such file or folder'

expect_exit 3 sh -c '"$PROGRAM" run tasks --slices 5ms > /dev/full'
expect_text err 'output was lost'

expect_exit 0 "$PROGRAM" --help
expect_text out usage

for request in --help -h help 'help run' 'run --help' 'tune --help' \
  'run tasks --slices 5ms --trace'; do
  expect_exit 3 sh -c "\"\$PROGRAM\" $request > /dev/full"
  expect_text err 'output was lost'
done
