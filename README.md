# clockdrift

Estimates each device's clock offset and drift from logged timestamp exchanges, with an uncertainty that covers any network delay. It refuses to fit across a clock jump (a *step*) that you haven't marked.

    stet build -o tmp/clockdrift
    tmp/clockdrift examples/log.csv

```
device  from        to  exchanges  offset_ms     ±ms  drift_ppm   ±ppm  best_rtt_ms
fan     1010  4010.001          4    refused       -          -      -            -
pump    1000  4000.001          4  +2150.000  10.002    +50.000  6.668       20.000

fan: unmarked step between 2009.480256 and 3010.520744 (lines 5 and 7)
  To mark it, add this row to the --steps file: fan,2009.480256,3010.520744
  Network delay can't explain this. If the clock didn't jump, its drift is over 500 ppm
  (--max-drift), or it strayed over 0.002 ms from a steady drift (--tolerance).
```

Once the step is marked, each side of it gets its own fit:

    tmp/clockdrift examples/log.csv --steps examples/steps.csv

```
device  from        to  exchanges  offset_ms     ±ms  drift_ppm    ±ppm  best_rtt_ms
fan     1010  2010.001          2    -10.000   5.003    -10.000  10.005       10.000
fan     3010  4010.001          2  +4970.000   5.003    -10.000  10.005       10.000
pump    1000  4000.001          4  +2150.000  10.002    +50.000   6.668       20.000
```

The offset is the device's clock minus the reference's at the time in `to`, so **positive means the device is ahead**. Positive drift means that it's gaining. Each ± is a worst case for a clock that's within `--max-drift` and `--tolerance`, and not a standard deviation. `best_rtt_ms` is the fastest round trip, without the time that the reference took to reply.

A clock that's over `--max-drift` can still be fitted, if its log is short or its network slow. So a row gets this remark if a steady clock at exactly that limit, gaining or losing, could have produced it, wherever the estimate lies. A drift that's `unknown` gets none, and the exit code doesn't change.

    a: from 1000.01 to 1576.011 the drift may be over 500 ppm (--max-drift), which the ± doesn't cover

It exits with 0 if everything was fitted, 1 if something was refused or marks left a device nothing to fit, 2 for bad input or options, and 3 if the output couldn't be written (141 for a closed pipe).

## Input
The log is a CSV file, or `-` for standard input, with the header `device,t1,t2,t3,t4`: the device sends, the reference receives, the reference replies and the device receives. Times are decimal seconds from any epoch, such as `1700000000.250000`. Rows may be in any order.

The log may still be being written. Whatever follows its last line ending (LF or CR LF) isn't read, even if it looks like a whole row, and gets a warning on standard error. The report and the exit code are those of the log without it. The steps file's last row needs no line ending.

A device's name is printed as it is, once the spaces around it are dropped. One that can't be, because it has a control character such as a tab, a line separator or a mark of text direction, is a bad row in either file. A bad row refuses the whole file, with its line number.

| Option | Meaning |
|-|-|
| `--steps FILE` | Known steps, as CSV with the header `device,from,to`, in the reference's time. Leave `to` empty if you know the moment. Exchanges that may overlap a mark are left out, and counted. |
| `--max-drift PPM` | The fastest that a clock can drift. The default is 500. |
| `--tolerance MS` | How far a timestamp may be from a straight line. One that you give is also added to the offset's ±, since the clock may be that far off its line. The default allows only for rounding: one unit in the last digit of the device's timestamps, plus one in the reference's, so 2 ms for a log in milliseconds. If the device's are far finer, it also covers the drift in one of the reference's units. Raise it for clocks that wander with temperature, or that tick more coarsely than they're logged. |

## Method
A *steady* clock's offset is a straight line, no steeper than `--max-drift`. No message arrives before it's sent, so each request puts a floor under that line and each reply a ceiling over it, and delay only moves them apart.

- **The step test** asks whether any line passes between all the floors and ceilings. If none does, the shortest runs of exchanges that show it are named. The step came between the first and last exchange of a run, or while one of them was in flight.
- **The uncertainty** reaches to every line that does pass. The offset's also reaches `--tolerance` past them, if you give one, and is never less than half the fastest round trip.
- **The estimate** takes its drift from a Theil-Sen regression over the fastest exchanges, weighted against any delay beyond the usual, and kept among the lines that pass. An exchange that's far from the rest still has a say if their scatter leaves more open than its delay does. Its offset is midway between the floors and ceilings at that drift.

A step that's smaller than the round trip can look just like a change in delay, and one in a long gap between exchanges can look like drift. No test can see those, and the uncertainty assumes that there are none, so mark the steps that you know of.

A step *back* during an exchange takes as much off its round trip, so it can hide a delay. An exchange that's well clear of the step, on its other side, says what the clock read there, and so shows whether that may have happened. That decides what's left out near a mark, and how far a named interval reaches.

## Limits
- **A step refuses only its own stretch.** Other devices, and the same device beyond a mark, are still fitted.
- **A clock that bends by more than the tolerance is refused.** A change in drift can't always be told from a step, and one line would misreport either.
- **A step back is taken to hide at most 5 s of a trip,** where no exchange on its other side shows more. A longer one may be fitted, and the true offset can then be outside the ±. There's no option for it, so if your trips can be longer, widen the mark.
- **Two steps close together aren't allowed for.** A named interval can then miss its step by up to 5 s, or be as wide as a jump forward that came during an exchange. With both steps inside one mark, a fit can cross the mark.
- **One device's rows are taken to keep one precision.** If some are in whole seconds and others in milliseconds, the rounding can be called a step, so you must give `--tolerance`.
- **The reference is the truth.** Its own step shows as one in every device, and has to be marked for each. A reply before its receipt (t3 before t2) refuses the file.

## What's proved
These hold for any timestamps, marks and limits, and any steady clock whose drift is a whole number of parts in 10^18. Apart from the first, they start from the files and options as they were read, and end where the report is laid out.

**A log that's cut off**
- Part of a line is never read as a row. The log is cut at its last line ending, with one warning if that leaves anything out, and none otherwise.

**Which exchanges, and which limits**
- Each device is judged with its own marks, and with `--max-drift` and `--tolerance` as you gave them. The default tolerance covers timestamps that were rounded down or to the nearest unit.
- Only a mark splits a device's exchanges. Each is in exactly one stretch, or is counted as left out.
- An exchange is left out only if it's near a mark, or is the next one beyond those that are. Near means within 5 s, the median round trip or twice the exchange's length, whichever is longest, plus rounding.

**A fit**
- A slow network is never called a step. A stretch is fitted if a steady clock could have produced it, with any delays, and is refused otherwise.
- That clock's true drift, and its offset at the time in `to`, are within the uncertainty, after rounding to the printed digits. That holds even if it has wandered from its line by a `--tolerance` that you gave, and the drift is then the line's. The drift is `unknown` only if every exchange has the same t2 and t3.
- The offset's uncertainty is at least half the fastest round trip. Beyond that, neither uncertainty is wider than it has to be to reach every such clock from the estimate.
- The estimate is itself such a clock, to its last digit. So delayed exchanges can't drag it anywhere that the others rule out.
- A fit is flagged for the remark just when it has a drift, and a clock at exactly `--max-drift` could have produced it. So a steady clock that's any faster, with its timestamps within the tolerance, is refused, or flagged, or has an `unknown` drift.

**Steps**
- No fit crosses a mark. All of its exchanges were over before the mark, or all began after it, from the request leaving to the reply arriving.
- A refusal names at least one run of exchanges, and no steady clock explains any run that it names. Enough of the run to show that was under way within the times that the message opens with, so those hold a step.

Those last two hold for any delay if the clock didn't go back during an exchange, and ran at half speed or more. If it did go back, no log can rule out every hidden delay, and they hold only if:
- each trip that was under way then took at most 5 s, and
- there was no second step close by, other than one with its own mark. Close means before the nearest exchange that's over 10 s away, on either side. Two steps inside one mark are close too.

## What's only tested
- Reading the files and options, including the finest digit that the default tolerance starts from.
- That a log that's cut off gets the same report and exit code as its whole lines, and the warning's words and line number.
- Writing numbers as digits, laying out the report, the row suggested for the steps file, and the exit codes.
- That a flagged fit's remark is printed, and that a clock over `--max-drift` gets it however its timestamps were rounded.
- That each name is either refused, or printed as it is and matched by its suggested row.
- That a hidden trip of over 5 s is caught too, if it's the nearest exchange to the step, there's another just beyond it, and the two don't overlap.
- Exactly which exchanges near a mark are kept.
- That delayed exchanges don't move the estimate among the lines that pass, when the others agree.
- That every step that shows is named, that a lone step's interval is narrow, and the "most likely" interval inside one.
- The whole report, against simulated clocks with known steps, delays, overlaps and rounding. No real device's log has been tried.
- That no input makes it panic. A million exchanges take a second or two, and about 130 MB.
