#!/bin/sh
# Runs a million exchanges of clocks whose drift follows the day through the built program, $PROGRAM.
set -eu
. "$(dirname "$0")/helpers.sh"

# Prints a log of $1 devices with $2 exchanges each, $3 s apart. Each clock gains 20 ppm, give or
# take 2 over a day, and the first jumps $4 s halfway through. Each trip takes 0.2 ms.
make_log() {
  awk -v devices="$1" -v count="$2" -v gap="$3" -v jump="$4" 'BEGIN {
    print "device,t1,t2,t3,t4"
    turn = 2 * atan2(0, -1) / 86400
    for (i = 0; i < count; i++) {
      now = i * gap
      for (d = 0; d < devices; d++) {
        reading = now * 1.00002 + 0.000002 * sin(now * turn + d) / turn
        if (d == 0 && i >= count / 2) reading += jump
        printf "d%d,%.6f,%.6f,%.6f,%.6f\n", d, reading - 0.0002, now, now, reading + 0.0002
      }
    }
  }'
}

# A day of 20 devices, one of which jumps 10 ms. Without the option, the figures tell it apart.
make_log 20 50000 1.728 0.01 > log.csv
expect_exit 1 "$PROGRAM" log.csv
expect_lines 20 ' refused '
expect_lines 19 'needs --wander 1\.9[0-9]* or more'

# With it, only that one is refused, and the others' true offsets are within their ±. That's no
# wider than one exchange leaves open: its round trip, with the rounding of the log and the report.
expect_exit 1 "$PROGRAM" log.csv --wander 2 --at 30000
expect_lines 1 'unmarked step'
expect_lines 1 '^d0: unmarked step between 43198\.[0-9]* and 43200\.'
awk '$4 == 50000 && $5 != "refused" {
  turn = 2 * atan2(0, -1) / 86400
  error = $5 - ($3 * 0.02 + 0.002 * sin($3 * turn + substr($1, 2)) / turn)
  if (-$6 <= error && error <= $6 && $6 <= 0.406) good++
} END { exit good != 19 }' out || { echo "expected 19 true offsets"; cat out; exit 1; }

# So are their offsets in the middle of the day.
expect_lines 1 '^d0  *30000  *unknown  *-$'
awk '$2 == 30000 && $3 != "unknown" {
  turn = 2 * atan2(0, -1) / 86400
  error = $3 - ($2 * 0.02 + 0.002 * sin($2 * turn + substr($1, 2)) / turn)
  if (-$4 <= error && error <= $4 && $4 <= 0.406) good++
} END { exit good != 19 }' out || { echo "expected 19 true offsets at 30000"; cat out; exit 1; }

# One device, for four months.
make_log 1 1000000 10 0.002 > log.csv
expect_exit 1 "$PROGRAM" log.csv --wander 2
least=$(sed -n 's/.*needs --wander \(.*\) or more/\1/p' out)
expect_exit 0 "$PROGRAM" log.csv --wander "$least"

# A crystal that ages, from 0 to 4 ppm. Every exchange is on one bend, so a run that shows too much
# wander takes most of the log, and finding it costs the most.
awk 'BEGIN {
  print "device,t1,t2,t3,t4"
  for (now = 0; now < 10000000; now += 10) {
    reading = now + 2e-13 * now * now
    printf "d0,%.6f,%.6f,%.6f,%.6f\n", reading - 0.0002, now, now, reading + 0.0002
  }
}' > log.csv
expect_exit 1 "$PROGRAM" log.csv --wander 1.9
expect_lines 1 'needs --wander 1\.98[0-9] or more'
