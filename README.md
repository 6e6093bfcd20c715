# clockdrift

Estimates each device's clock offset and drift from logged timestamp exchanges, with an uncertainty that covers any network delay. It refuses to fit across a clock jump (a *step*) that you haven't marked.

    stet build -o tmp/clockdrift
    tmp/clockdrift examples/log.csv

```
device  from        to  exchanges  offset_ms     ±ms  drift_ppm   ±ppm  best_rtt_ms
fan     1010  4010.001          4    refused       -          -      -            -
pump    1000  4000.001          4  +2150.000  10.002    +50.000  6.668       20.000

fan: unmarked step between 2009.480256 and 3010.520744 (lines 5 and 7)
  To mark it, add this row to the --steps file: fan,2009.480256,3010.520744
  Network delay can't explain this. If the clock didn't jump, its drift is over 500 ppm
  (--max-drift), or it strayed over 0.002 ms from a steady drift (--tolerance).
```

Once the step is marked, each side of it gets its own fit:

    tmp/clockdrift examples/log.csv --steps examples/steps.csv

```
device  from        to  exchanges  offset_ms     ±ms  drift_ppm    ±ppm  best_rtt_ms
fan     1010  2010.001          2    -10.000   5.003    -10.000  10.005       10.000
fan     3010  4010.001          2  +4970.000   5.003    -10.000  10.005       10.000
pump    1000  4000.001          4  +2150.000  10.002    +50.000   6.668       20.000
```

The offset is the device's clock minus the reference's at the time in `to`, so **positive means the device is ahead**. Positive drift means that it's gaining. Each ± is a worst case and not a standard deviation. `best_rtt_ms` is the fastest round trip, without the time that the reference took to reply.

It exits with 0 if everything was fitted, 1 if something was refused or marks left a device nothing to fit, 2 for bad input or options, and 3 if the output couldn't be written.

## Input
The log is a CSV file, or `-` for standard input, with the header `device,t1,t2,t3,t4`: the device sends, the reference receives, the reference replies and the device receives. Times are decimal seconds from any epoch, such as `1700000000.250000`. Rows may be in any order.

| Option | Meaning |
|-|-|
| `--steps FILE` | Known steps, as CSV with the header `device,from,to`, in the reference's time. Leave `to` empty if you know the moment. Exchanges that may overlap a mark are left out, and counted. |
| `--max-drift PPM` | The fastest that a clock can drift. The default is 500. |
| `--tolerance MS` | How far a timestamp may be from a straight line. It widens the uncertainty. The default allows only for rounding: one unit in the last digit of the device's timestamps, plus one in the reference's, so 2 ms for a log in milliseconds. If the device's are far finer, it also covers the drift in one of the reference's units. Raise it for clocks that wander with temperature, or that tick more coarsely than they're logged. |

## Method
A *steady* clock's offset is a straight line, no steeper than `--max-drift`. No message arrives before it's sent, so each request puts a floor under that line and each reply a ceiling over it, and delay only moves them apart.

- **The step test** asks whether any line passes between all the floors and ceilings. If none does, the shortest runs of exchanges that show it are named. The step came between the first and last exchange of a run, or while one of them was in flight.
- **The uncertainty** reaches to every line that does pass. The offset's is never less than half the fastest round trip.
- **The estimate** takes its drift from a Theil-Sen regression over the fastest exchanges, weighted against delay and kept among the lines that pass. Its offset is midway between the floors and ceilings at that drift.

A step that's smaller than the round trip can look just like a change in delay, and one in a long gap between exchanges can look like drift. No test can see those, and the uncertainty assumes that there are none, so mark the steps that you know of.

## What's proved
These hold for any timestamps, and any steady clock whose drift is a whole number of parts in 10^18.
- A slow network is never called a step. The exchanges between two marks are fitted if a steady clock could have produced them, with any delays, and are refused otherwise.
- That clock's true offset and drift are within the uncertainty, after rounding to the printed digits.
- The offset's uncertainty is at least half the fastest round trip.
- A refusal names at least one run of exchanges, and no steady clock explains any run that it names.
- The reference handled all of a fit's exchanges before a mark, or all of them after it.

## What's only tested
- Reading the files and options, the default tolerance, printing the report and the exit codes.
- That delayed exchanges don't drag the estimate, and that the uncertainty is no wider than it should be.
- That every step that shows is named, that the named intervals are narrow, and the "most likely" interval inside one.
- Which exchanges are left out near a mark, and that all the others are used.
- That no input makes it panic. A million exchanges take a second or two, and about 130 MB.
