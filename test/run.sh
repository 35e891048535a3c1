#!/bin/sh
# Tests the output and exit codes of the built program, $PROGRAM. It runs in an empty folder.
set -eu
. "$(dirname "$0")/helpers.sh"

echo 'recording a = "a.wav" 5s show matin = a from 2s' > in
expect_exit 0 "$PROGRAM" in
expect_text out '0:00.000  0:03.000  0:02.000  a.wav'

echo 'recording a = "a.wav" 5s show matin = a to 6s' > bad
expect_exit 1 "$PROGRAM" bad
expect_text err "bad:1:41: can't cut at 0:06.000"
[ ! -s out ]

if [ -w /dev/full ]; then
  expect_exit 3 sh -c '"$PROGRAM" in > /dev/full'
  expect_text err 'the list is incomplete'
fi

expect_exit 2 "$PROGRAM" missing
expect_text err 'no such file or folder'

expect_exit 0 "$PROGRAM" --help
expect_text out usage
