#!/bin/sh
# Runs a million exchanges through the built program, $PROGRAM, in the shapes that cost it most.
set -eu
. "$(dirname "$0")/helpers.sh"

# Prints a log of $1 devices with $2 exchanges each, 10 s apart. Each clock gains 20 ppm, and jumps
# a second after every $3 exchanges. Each trip takes 10 ms, but every seventh request takes 3 s more.
make_log() {
  awk -v devices="$1" -v count="$2" -v period="$3" 'BEGIN {
    print "device,t1,t2,t3,t4"
    for (i = 0; i < count; i++) {
      now = i * 10
      reading = now * 1.00002 + int(i / period)
      outbound = (i % 7 == 3 && i % period != 0 && (i + 1) % period != 0) ? 3.01 : 0.01
      for (d = 0; d < devices; d++) {
        printf "d%d,%.6f,%.6f,%.6f,%.6f\n", d, reading - outbound, now, now, reading + 0.01
      }
    }
  }'
}

make_log 1 1000000 1000000 | expect_exit 0 "$PROGRAM" - --at 5000005
expect_lines 1 ' 1000000  *+199999.800  *10.00[23]  *+20.000 '
expect_lines 1 '^d0  *5000005  *+100000.100  *10.00[23]$'

make_log 20000 50 50 | expect_exit 0 "$PROGRAM" - --at 255
expect_lines 20000 ' 50  *+9.800  *10.00[23]  *+20.000 '
expect_lines 20000 ' 255  *+5.100  *10.00[23]$'

make_log 1 1000000 10 > log.csv
expect_exit 1 "$PROGRAM" log.csv
expect_lines 99999 'unmarked step between'

# Marking every step as the report suggests leaves nothing to refuse.
{ echo device,from,to; sed -n 's/.*--steps file: //p' out; } > steps.csv
expect_exit 0 "$PROGRAM" log.csv --steps steps.csv
expect_lines 100000 ' +20.000 '
mv out report

# --at finds its stretch among all those marks, and only adds its table.
expect_exit 0 "$PROGRAM" log.csv --steps steps.csv --at 9999945
head -n "$(wc -l < report)" out | cmp - report
tail -n 1 out | grep -q '^d0  *9999945  *+100198998.900  *10.00[23]$'

# Part of one more row gets a warning, and changes nothing else.
printf 'd0,10000199.990000,10000000.000000,10000000.000000,1' >> log.csv
expect_exit 0 "$PROGRAM" log.csv --steps steps.csv
cmp out report
echo 'clockdrift: log: line 1000002 has no line ending, so it was left out' | cmp - err

# Half of the log comes just after a reboot that's marked a million times, and is left out. It shows
# that the clock was wrong then, so the other half's fit isn't carried back to it.
awk 'BEGIN {
  print "device,t1,t2,t3,t4"
  for (i = 0; i < 1000000; i++) {
    now = i < 500000 ? 1001 + i * 0.000006 : i
    reading = i < 500000 ? now - 1000 : now
    printf "d0,%.6f,%.6f,%.6f,%.6f\n", reading - 0.01, now, now, reading + 0.01
  }
}' > log.csv
awk 'BEGIN { print "device,from,to"; for (i = 0; i < 1000000; i++) print "d0,1000," }' > steps.csv
expect_exit 1 "$PROGRAM" log.csv --steps steps.csv --at 1003
expect_lines 1 '^d0  *500000  *999999  *500000  *0.000 '
expect_lines 1 '^d0  *1003  *unknown  *-$'
