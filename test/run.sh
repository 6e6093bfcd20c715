#!/bin/sh
# Tests the output and exit codes of the built program, $PROGRAM. It runs in an empty folder.
set -eu
. "$(dirname "$0")/helpers.sh"

printf 'device,t1,t2,t3,t4\npump,101.990,100.000,100.000,102.010\n' > log.csv
expect_exit 0 "$PROGRAM" log.csv
expect_text out pump

expect_exit 2 "$PROGRAM" missing
expect_text err 'no such file or folder'

expect_exit 0 "$PROGRAM" --help
expect_text out usage

if [ -c /dev/full ]; then
  expect_exit 3 sh -c '"$PROGRAM" log.csv > /dev/full'
  expect_text err 'the output is incomplete'
fi
