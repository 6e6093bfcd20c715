# clockdrift

clockdrift tells you how wrong the clocks in a fleet of devices are. You give it a log of time checks between the devices and a reference clock. For each device, it estimates the *offset*, which is how far its clock is from the reference, and the *drift*, which is how fast that gap changes. Each comes with an uncertainty that covers any network delay.

A clock can also jump, as when it's set or rebooted. That's called a *step*, and an estimate that ran across one would be wrong. So when the log shows a step that you haven't marked, clockdrift refuses to estimate, and tells you when it happened.

## A first run
The log is a CSV file. Each row is one time check, called an *exchange*, and has the device's name and four times in seconds:

| Column | What happened | By whose clock |
|-|-|-|
| `t1` | The device sent a request. | The device's |
| `t2` | The reference received it. | The reference's |
| `t3` | The reference replied. | The reference's |
| `t4` | The device received the reply. | The device's |

This is examples/log.csv. The pump's clock starts 2 s ahead and gains steadily. The fan's jumps 5 s forward halfway through.

```
device,t1,t2,t3,t4
pump,1001.990000,1000.000000,1000.001000,1002.011000
fan,1009.995000,1010.000000,1010.001000,1010.006000
pump,2002.040000,2000.000000,2000.001000,2002.061000
fan,2009.985000,2010.000000,2010.001000,2009.996000
pump,2998.100000,3000.000000,3000.001000,3002.111000
fan,3014.975000,3010.000000,3010.001000,3014.986000
pump,4002.140000,4000.000000,4000.001000,4002.161000
fan,4014.965000,4010.000000,4010.001000,4014.976000
```

Build the program, and run it on that log:

    stet build -o tmp/clockdrift
    tmp/clockdrift examples/log.csv

```
device  from        to  exchanges  offset_ms     ±ms  drift_ppm   ±ppm  best_rtt_ms
fan     1010  4010.001          4    refused       -          -      -            -
pump    1000  4000.001          4  +2150.000  10.002    +50.000  6.668       20.000

fan: unmarked step between 2009.480256 and 3010.520744 (lines 5 and 7)
  To mark it, add this row to the --steps file: fan,2009.480256,3010.520744
  Network delay can't explain this. If the clock didn't jump, its drift is over 500 ppm
  (--max-drift), or it strayed over 0.002 ms from a steady drift (--tolerance).
```

The pump is 2150 ms ahead, give or take about 10, and gains 50 parts per million (ppm). The fan is refused, because no network delay could explain its jump.

| Column | Meaning |
|-|-|
| `from`, `to`, `exchanges` | The row covers this many exchanges between these times, by the reference's clock. They're called a *stretch*, and its estimates are its *fit*. |
| `offset_ms` | This is the device's clock minus the reference's at the time in `to`, so **positive means the device is ahead**. |
| `drift_ppm` | Positive means that the device is gaining. It's `unknown` if the exchanges were all at one moment, as when there's only one. |
| `±ms`, `±ppm` | Each is a worst case for a clock that's within `--max-drift`, `--wander` and `--tolerance`, and not a standard deviation. |
| `best_rtt_ms` | This is the fastest round trip, without the time that the reference took to reply. |

## Marking a step
List the steps that you know of in a second CSV file, in the reference's time. Each row is a *mark*. You can use the row that a refusal suggests, or leave `to` empty if you know the moment, as examples/steps.csv does:

```
device,from,to
fan,2500,
```

Each side of a mark then gets its own fit:

    tmp/clockdrift examples/log.csv --steps examples/steps.csv

```
device  from        to  exchanges  offset_ms     ±ms  drift_ppm    ±ppm  best_rtt_ms
fan     1010  2010.001          2    -10.000   5.003    -10.000  10.005       10.000
fan     3010  4010.001          2  +4970.000   5.003    -10.000  10.005       10.000
pump    1000  4000.001          4  +2150.000  10.002    +50.000   6.668       20.000
```

Exchanges that may overlap a mark are left out, and the report counts them. A device's marks that share a moment count as one, from the earliest start to the latest end. Others are separate steps, however close they are.

An unmarked step refuses only its own stretch. Other devices, and the same device beyond a mark, are still fitted.

## Every offset at one time
To line up the devices' own logs, give `--at` a moment in the reference's time. A second table follows the report, with a row for every device in the log:

    tmp/clockdrift examples/log.csv --steps examples/steps.csv --at 3500

```
device  from        to  exchanges  offset_ms     ±ms  drift_ppm    ±ppm  best_rtt_ms
fan     1010  2010.001          2    -10.000   5.003    -10.000  10.005       10.000
fan     3010  4010.001          2  +4970.000   5.003    -10.000  10.005       10.000
pump    1000  4000.001          4  +2150.000  10.002    +50.000   6.668       20.000

device    at  offset_ms     ±ms
fan     3500  +4975.100   5.003
pump    3500  +2125.000  10.002
```

Each offset comes from the fit that no mark separates from that time, just as the one at `to` does. The time may be between exchanges, before the first or after the last. The ± grows as it gets further outside them, and assumes that the clock didn't step on the way.

The offset is `unknown` if that stretch is refused, if it has no exchanges left, or if the time is in a mark. Here that's so for the fan with `--at 2500`, the moment of its step. It's also `unknown` for a time before a fit's `from` or after its `to`, if exchanges that were left out on that side, short of any mark, contradict the fit.

## Clocks that wander
A real clock's drift changes with the temperature. The clock in examples/warming.csv gains 18 ppm and then 22, so by default it's refused:

    tmp/clockdrift examples/warming.csv

```
device         from           to  exchanges  offset_ms  ±ms  drift_ppm  ±ppm  best_rtt_ms
gate    1000.000001  5000.000101          5    refused    -          -     -            -

gate: unmarked step between 1999.517838 and 4000.478266 (lines 3 and 5)
  To mark it, add this row to the --steps file: gate,1999.517838,4000.478266
  Network delay can't explain this. If the clock didn't jump, its drift is over 500 ppm
  (--max-drift), or it strayed over 0.002 ms from a steady drift (--tolerance).
gate: from 1000.000001 to 5000.000101 a clock with no step needs --wander 1.799 or more
```

The last line has the least multiple of 0.001 with which that stretch would be fitted, with your other options unchanged. About 2 ppm may be a warm afternoon, where 70 is more likely a jump. If no wander would do, there's no such line. Give the wander that your clocks can really have:

    tmp/clockdrift examples/warming.csv --wander 2

```
device         from           to  exchanges  offset_ms    ±ms  drift_ppm   ±ppm  best_rtt_ms
gate    1000.000001  5000.000101          5    +80.000  0.202    +20.000  2.202        0.400
```

The offset now follows the clock's bends, and so does the one from `--at`. `drift_ppm` is the *central* drift that it wanders around, and its ± reaches every drift that the clock could have had at any moment of the stretch.

## Options
| Option | Meaning |
|-|-|
| `--steps FILE` | This file has your marks. |
| `--at TIME` | Every device's offset is also given at this moment of the reference's time, which is written like a timestamp in the log. |
| `--max-drift PPM` | This is the fastest that a clock can drift. The default is 500. |
| `--wander PPM` | This is how far a clock's drift may be, either way, from one central drift in each stretch. The default is 0. |
| `--tolerance MS` | This is how far a timestamp may be from the clock's line, which only `--wander` lets bend. The default allows only for rounding. |

Each may be given only once. A repeat, even with the same value, gets exit code 2, no report, and a message that names the option.

**The default tolerance** is one unit in the last digit of the device's timestamps, plus one in the reference's, so it's 2 ms for a log in milliseconds. If the device's are far finer, it also covers the drift in one of the reference's units. Raise it for clocks that tick more coarsely than they're logged. A `--tolerance` that you give replaces the default, so it has to cover the rounding too. It's also added to the offset's ±, since the clock may be that far off its line.

**A clock that's over `--max-drift`** can still be fitted, if its log is short or its network slow. So a row gets this remark if a clock that reached exactly that limit at some moment, gaining or losing, could have produced it, wherever the estimate lies. A drift that's `unknown` gets none, and the exit code doesn't change.

    a: from 1000.01 to 1576.011 the drift may be over 500 ppm (--max-drift), which the ± doesn't cover

## Files and exit codes
Give `-` as the log to read it from standard input. Times are decimal seconds from any epoch, such as `1700000000.250000`, and rows may be in any order.

The log may still be being written. Whatever follows its last line ending (LF or CR LF) isn't read, even if it looks like a whole row, and gets a warning on standard error. The report and the exit code are those of the log without it. The steps file's last row needs no line ending.

A device's name is printed as it is, once the spaces around it are dropped. One that can't be, because it has a control character such as a tab, a line separator or a mark of text direction, is a bad row in either file. So is a row of the log whose reply comes before its receipt (t3 before t2). A bad row refuses the whole file, with its line number.

| Exit code | Meaning |
|-|-|
| 0 | Everything was fitted. |
| 1 | A stretch was refused, marks left a device nothing to fit, or `--at` gave an `unknown` offset. |
| 2 | A file or an option was bad. |
| 3 | The output couldn't be written. A closed pipe gives 141 instead. |

## Method
An *allowed* clock never jumps. Its drift may change at any time, but stays within `--wander` of one central drift, and neither passes `--max-drift`. So its offset is a line that can bend only so far. With no wander the line is straight, and the clock is *steady*. No message arrives before it's sent, so each request puts a floor under that line and each reply a ceiling over it, and delay only moves them apart.

- **The step test** asks whether any such line passes between all the floors and ceilings. If none does, the shortest runs of exchanges that show it are named. The step came between the first and last exchange of a run, or while one of them was in flight.
- **The uncertainty** reaches to every line that does pass. The offset's also reaches `--tolerance` past them, if you give one, and is never less than half the fastest round trip.
- **The estimate** takes its central drift from a Theil-Sen regression over the fastest exchanges, weighted against any delay beyond the usual, and kept among the lines that pass. An exchange that's far from the rest still has a say if their scatter leaves more open than its delay does. Its offset is midway between the least and the most that an allowed clock with that central drift could be ahead at `to`, or at the time in `--at`.

A step *back* during an exchange takes as much off its round trip, so it can hide a delay. An exchange that's well clear of the step, on its other side, says what the clock read there, and so shows whether that may have happened. That decides what's left out near a mark, and how far a named interval reaches.

## Limits
### Steps that it can miss
- **A small step can look like delay or drift.** One that's smaller than the round trip can look just like a change in delay, and one in a long gap between exchanges can look like drift. No test can see those, and the ± assumes that there are none, so mark the steps that you know of.
- **The more wander you allow, the larger a step can hide between two exchanges.** Each ppm can hide up to 2 ms more in a gap of 1000 s.
- **A jump forward in the last exchange passes for a slow reply,** however large it is. The stretch is fitted with no remark, and the offset is the one from before the jump.
- **A step back is taken to hide at most 5 s of a trip,** where no exchange on its other side shows more. A longer one may be fitted, and the true offset can then be outside the ±. There's no option for it, so if your trips can be longer, widen the mark.
- **A step just after a step back during an exchange may go unnamed.** Once you mark the first, the second may not show at all, and `--at` is then wrong for a time between them.
- **Two steps close together aren't allowed for.** A named interval can then miss its step by up to 5 s, or be as wide as a jump forward that came during an exchange. With both steps inside one mark, or in marks that share a moment, a fit can cross the mark.
- **A step that only left-out exchanges show isn't named.** The first table still has the fit of the others. If `--at` is `unknown` because of them, no remark says why.

### Refusals
- **"Most likely" assumes a single step.** If there were two, that narrower interval may hold neither.
- **A clock that bends by more than the wander and the tolerance allow is refused.** A change in drift can't always be told from a step, and one fit would misreport either.
- **A marked step back during a trip of over 5 s may be refused until you widen the mark.** Widen it to reach the exchange that the refusal names.
- **The reference is the truth.** Its own step shows as one in every device, and has to be marked for each.

### Figures
- **The wander that a refusal asks for is only a floor.** Delay can hide some of a bend, so give the wander that your clocks can really have, or the ± may miss. The gate above is 80 ms ahead, but `--wander 1.799` gives 79.799 ± 0.200.
- **With an `unknown` drift, a distant `--at` rests wholly on `--max-drift`.** The exchanges can't check that limit, so a clock that's over it may be outside the ±, and gets no remark.
- **One delayed exchange after a long silence can move the offset by half its delay.** The ± still covers the truth.
- **Rounding can make `best_rtt_ms` negative.** In a log of whole seconds, the reference's clock may tick during an exchange while the device's doesn't, which gives -1000.000.

### Files
- **A steps file that's cut off may still be read, with no warning,** since its last row needs no line ending. `fan,1100,1900` that's cut to `fan,1100,` marks just one moment.
- **One device's rows are taken to keep one precision.** If some are in whole seconds and others in milliseconds, the rounding can be called a step, so you must give `--tolerance`.

## What's proved
`stet prove` shows that the statements below hold for any timestamps, marks and limits. Apart from the last, they're about the figures that the program works out. Reading the files and printing the report are only tested.

What they say of a true offset or drift assumes an allowed clock (see Method) with no unmarked step, whose timestamps are within the tolerance. Drifts are counted in whole parts in 10^18, and with `--wander` a stretch is allowed one more part if rounding needs it.

- **A slow network is never called a step.** A stretch is fitted if an allowed clock could have produced it, whatever the delays, and is refused otherwise. The default tolerance is enough for timestamps that were rounded down or to the nearest unit, if a device's rows keep one precision.
- **The truth is within the ±.** That holds for the offset in both tables, and for the drift at every moment, after rounding to the printed digits. If the clock strays from its line, within a `--tolerance` that you gave, the offset is still covered, and the drift is the line's. For `--at`, the clock has to be an allowed one all the way to that time.
- **The offset's ± is at least half the fastest round trip.** Beyond that, no ± is wider than it has to be to cover every allowed clock that could have produced the stretch, counting its drift outside the stretch too. A drift is `unknown` only if every exchange has the same t2 and t3.
- **Delayed exchanges can't drag the estimate anywhere that the others rule out.** To its last digit, the offset is midway between the least and the most that the exchanges allow with the estimated drift.
- **A drift over `--max-drift` doesn't pass unnoticed.** A clock that breaks only that limit is refused, or has an `unknown` drift, or is flagged for the remark. A fit is flagged only if a clock that reaches the limit could have produced it.
- **The wander that a refusal asks for is exact.** With it the stretch is fitted, and with 0.001 ppm less it's refused. There's no figure only if no wander would do, and more wander never gets a fitted stretch refused.
- **A refusal names at least one interval, and something did go wrong in each.** The clock stepped there, or broke one of your limits. That doesn't cover the narrower "Most likely" interval.
- **No fit crosses a mark.** All of its exchanges were over before the mark, or all began after it.
- **No exchange is lost.** Each is in exactly one stretch or is counted as left out, and only a mark splits a device's log. One is left out only if it's near a mark, or is the next one beyond those that are. However far a clock goes back, that never makes a distant mark near.
- **Repeating a mark, or adding one inside another, leaves the same marks.** Those that share a moment become one, and others stay apart.
- **`--at` never carries an offset across a mark,** into one, or toward left-out exchanges that contradict its fit. Otherwise it always gives one from a fitted stretch, and at a row's `to` it gives that row's own figures.
- **Each device is judged with its own marks,** and with the limits that you gave.
- **Part of a line is never read as a row of the log.** The log is cut at its last line ending, with one warning if that leaves anything out, and none otherwise.

Above, a mark is *near* an exchange if it's within 5 s, the median round trip or twice the time from t1 to t4, whichever is longest, plus four times the tolerance. So a large jump forward during an exchange, which looks like a slow trip, does make a distant mark near.

The statements about named intervals and about crossing a mark assume a clock that runs at half speed or more. If it went back during an exchange, no log can rule out every hidden delay, so they also assume two things. Each trip that was under way then took at most 5 s. And there was no second step close by, other than one with its own mark. Close means inside the same mark, or before the nearest exchange that's over 10 s away, on either side.

## What's only tested
`stet test --scripts` checks the rest on examples and on generated input. It holds whole reports against simulated clocks with known steps, bends, delays, overlaps and rounding. No real device's log has been tried.

- **Reading the files and options is only tested.** That includes finding the last digit that the default tolerance starts from, and that a cut-off log gets the report and exit code of its whole lines.
- **What's printed is only tested.** That covers the digits, both tables, the remarks and warnings and their order, and the exit codes. The tests also check that `--at` only adds its table, that a repeated mark changes nothing in the report, and that a suggested row marks its device, whatever its name.
- **The quality of the estimate is only tested.** A few delayed exchanges don't move it when the others agree.
- **How well steps are located is only tested.** The tests check that each step that shows is named, that a lone step's interval is narrow, and that its "Most likely" interval holds it.
- **Exactly which exchanges near a mark are kept is only tested,** and so is that `--wander` doesn't change that. A hidden trip of over 5 s is caught if it's the nearest exchange to the step, and there's another beyond it that doesn't overlap it, with no other step between them.
- **Two cases of rounding are only tested.** A clock is fitted if it uses all of its wander around a drift such as 1/3 ppm, and one that's over `--max-drift` is caught however its timestamps were rounded.
- **That no input makes it crash is only tested,** with logs of up to a million exchanges.

A million exchanges take a second or two to fit, and 130 to 200 MB. `--at` adds up to a second and a half. Refusing a slow bend in as many takes 4 or 5 s. With `--wander` that takes 7 to 12 s, or 25 s if the reference also replied out of order.
