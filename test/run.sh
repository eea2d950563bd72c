#!/bin/sh
# Tests the output and exit codes of the built program, $PROGRAM. It runs in an empty folder.
set -eu

# Runs a command, saves what it prints in the files out and err, and checks its exit code.
expect_exit() {
  expected_code=$1
  shift
  code=0
  "$@" > out 2> err || code=$?
  if [ "$code" != "$expected_code" ]; then
    echo "$*: expected exit code $expected_code, but got $code: $(cat err)"
    exit 1
  fi
}

expect_text() {
  grep -qF -- "$2" "$1" || { echo "expected '$2' in $1, but got: $(cat "$1")"; exit 1; }
}

# A call, a ret that it never comes back to, and a halt.
printf '\242\001\003\002' > image
expect_exit 0 "$PROGRAM" image
expect_text out '4 (3 code, 0 data, 1 unknown)'
expect_text out 'function 0x00000003 (called, never returns)'

expect_exit 2 "$PROGRAM" missing
expect_text err 'no such file or folder'

# A device may never end, so reading has to stop once the image can't fit.
head -c 10000000 /dev/zero | {
  expect_exit 2 "$PROGRAM" /dev/stdin --base 0xffffff00
  expect_text err 'the image would run past the last address'
  [ "$(wc -c)" -gt 0 ] || { echo "all of an image that can't fit was read"; exit 1; }
}

expect_exit 0 "$PROGRAM" --help
expect_text out usage

if [ -w /dev/full ]; then
  expect_exit 3 sh -c '"$PROGRAM" image > /dev/full'
  expect_text err 'the output is incomplete'
fi
