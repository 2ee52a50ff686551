#!/bin/sh
# Tests the output and exit codes of the built program, $PROGRAM. It runs in an empty folder.
set -eu

# Runs a command, saves what it prints in the files out and err, and checks its exit code.
expect_exit() {
  expected_code=$1
  shift
  code=0
  "$@" > out 2> err || code=$?
  if [ "$code" != "$expected_code" ]; then
    echo "$*: expected exit code $expected_code, but got $code: $(cat err)"
    exit 1
  fi
}

expect_text() {
  grep -qF -- "$2" "$1" || { echo "expected '$2' in $1, but got: $(cat "$1")"; exit 1; }
}

printf 'not a sweep' > in
expect_exit 1 "$PROGRAM" in -c 1 -t 0 -f -80 -m 1
expect_text err "isn't a sweep file"

# A capture that's larger than memory. The file is sparse, so it takes no room.
python3 -c 'open("capture", "wb").truncate(1 << 40)'
expect_exit 1 "$PROGRAM" capture -c 1 -t 0 -f -80 -m 1
expect_text err "isn't a sweep file"

expect_exit 1 "$PROGRAM" missing -c 1 -t 0 -f -80 -m 1
expect_text err 'no such file or folder'

expect_exit 0 "$PROGRAM" --help
expect_text out usage
expect_text out '--drift NAME=AMOUNT'
expect_text out '--bound NAME=N'
expect_text out '--skirt KHZ'
expect_text out "is a ripple, even if it's a real sideband"
expect_text out 'Drift without --max-order finds a formula for almost anything'
