#!/bin/sh
# Tests the output and exit codes of the built program, $PROGRAM. It runs in an empty folder.
set -eu

# Runs the program on the given lines, checks its exit code, and keeps its output in out and err.
expect_exit() {
  expected_code=$1
  lines=$2
  shift 2
  code=0
  printf "$lines" | "$PROGRAM" "$@" > out 2> err || code=$?
  if [ "$code" != "$expected_code" ]; then
    echo "$lines: expected exit code $expected_code, but got $code: $(cat err)"
    exit 1
  fi
}

expect_text() {
  grep -qF -- "$2" "$1" || { echo "expected '$2' in $1, but got: $(cat "$1")"; exit 1; }
}

lamp='state on active\nstate off off\n\ntransition on -> off\n'
printf "$lamp" > expected

expect_exit 0 "${lamp}write\n"
diff expected out

expect_exit 1 "${lamp}state nap sleep\nwrite\n"
expect_text err 'no wake path from nap'
test ! -s out

expect_exit 0 "${lamp}write\n" lamp.power
expect_exit 0 'show\n' lamp.power
diff expected out

mkdir folder
expect_exit 2 '' folder

# Bytes that aren't text are refused, and never reach the terminal.
expect_exit 1 '\033[2J\377\n'
expect_text err 'no command "\x1b"'

expect_exit 0 '' --help
expect_text out usage
