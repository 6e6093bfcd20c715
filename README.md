# clockdrift

Estimates each device's clock offset and drift from logged timestamp exchanges, with an uncertainty that covers any network delay. It refuses to fit across a clock jump (a *step*) that you haven't marked.

    stet build -o tmp/clockdrift
    tmp/clockdrift examples/log.csv

```
device  from        to  exchanges  offset_ms     ±ms  drift_ppm   ±ppm  best_rtt_ms
fan     1010  4010.001          4    refused       -          -      -            -
pump    1000  4000.001          4  +2150.000  10.002    +50.000  6.668       20.000

fan: unmarked step between 2009.480256 and 3010.520744 (lines 5 and 7)
  To mark it, add this row to the --steps file: fan,2009.480256,3010.520744
  Network delay can't explain this. If the clock didn't jump, its drift is over 500 ppm
  (--max-drift), or it strayed over 0.002 ms from a steady drift (--tolerance).
```

A step refuses only its own stretch. Other devices, and the same device beyond a mark, are still fitted. Once the step is marked, each side of it gets its own fit:

    tmp/clockdrift examples/log.csv --steps examples/steps.csv

```
device  from        to  exchanges  offset_ms     ±ms  drift_ppm    ±ppm  best_rtt_ms
fan     1010  2010.001          2    -10.000   5.003    -10.000  10.005       10.000
fan     3010  4010.001          2  +4970.000   5.003    -10.000  10.005       10.000
pump    1000  4000.001          4  +2150.000  10.002    +50.000   6.668       20.000
```

The offset is the device's clock minus the reference's at the time in `to`, so **positive means the device is ahead**. Positive drift means that it's gaining. Each ± is a worst case for a clock that's within `--max-drift`, `--wander` and `--tolerance`, and not a standard deviation. `best_rtt_ms` is the fastest round trip, without the time that the reference took to reply.

A clock that's over `--max-drift` can still be fitted, if its log is short or its network slow. So a row gets this remark if a clock that reached exactly that limit at some moment, gaining or losing, could have produced it, wherever the estimate lies. A drift that's `unknown` gets none, and the exit code doesn't change.

    a: from 1000.01 to 1576.011 the drift may be over 500 ppm (--max-drift), which the ± doesn't cover

It exits with 0 if everything was fitted, 1 if something was refused, marks left a device nothing to fit or `--at` found no fit for one, 2 for bad input or options, and 3 if the output couldn't be written (141 for a closed pipe).

## Clocks that wander
A real clock's drift changes with the temperature. This one gains 18 ppm and then 22, so by default it's refused:

    tmp/clockdrift examples/warming.csv

```
device         from           to  exchanges  offset_ms  ±ms  drift_ppm  ±ppm  best_rtt_ms
gate    1000.000001  5000.000101          5    refused    -          -     -            -

gate: unmarked step between 1999.517838 and 4000.478266 (lines 3 and 5)
  To mark it, add this row to the --steps file: gate,1999.517838,4000.478266
  Network delay can't explain this. If the clock didn't jump, its drift is over 500 ppm
  (--max-drift), or it strayed over 0.002 ms from a steady drift (--tolerance).
gate: from 1000.000001 to 5000.000101 a clock with no step needs --wander 1.799 or more
```

The last line has the least multiple of 0.001 with which that stretch would be fitted, with your other options unchanged. About 2 ppm may be a warm afternoon, where 70 is more likely a jump. If no wander would do, there's no such line. Give the wander that your clocks can really have:

    tmp/clockdrift examples/warming.csv --wander 2

```
device         from           to  exchanges  offset_ms    ±ms  drift_ppm   ±ppm  best_rtt_ms
gate    1000.000001  5000.000101          5    +80.000  0.202    +20.000  2.202        0.400
```

The offset now follows the clock's bends. `drift_ppm` is the *central* drift that it wanders around, and its ± reaches every drift that the clock could have had at any moment of the stretch.

## Every offset at one time
To line up the devices' own logs, give `--at` a moment in the reference's time. A second table follows the report, with a row for each device:

    tmp/clockdrift examples/log.csv --steps examples/steps.csv --at 3500

```
device  from        to  exchanges  offset_ms     ±ms  drift_ppm    ±ppm  best_rtt_ms
fan     1010  2010.001          2    -10.000   5.003    -10.000  10.005       10.000
fan     3010  4010.001          2  +4970.000   5.003    -10.000  10.005       10.000
pump    1000  4000.001          4  +2150.000  10.002    +50.000   6.668       20.000

device    at  offset_ms     ±ms
fan     3500  +4975.100   5.003
pump    3500  +2125.000  10.002
```

Each offset comes from the fit that no mark separates from that time, just as the one at `to` does, so it follows a wandering clock's bends. The time may be between exchanges, before the first or after the last. The ± grows as it gets further outside them, and assumes that the clock didn't step on the way.

A row has `unknown` and `-`, and the exit code is 1, if that stretch is refused, if it has no exchanges, or if the time is in a mark. Here that's so for the fan with `--at 2500`, the moment of its step. The offset is also `unknown` for a time before a fit's `from` or after its `to`, if exchanges that were left out on that side, short of any mark, contradict the fit.

## Input
The log is a CSV file, or `-` for standard input, with the header `device,t1,t2,t3,t4`: the device sends, the reference receives, the reference replies and the device receives. Times are decimal seconds from any epoch, such as `1700000000.250000`. Rows may be in any order.

The log may still be being written. Whatever follows its last line ending (LF or CR LF) isn't read, even if it looks like a whole row, and gets a warning on standard error. The report and the exit code are those of the log without it. The steps file's last row needs no line ending.

A device's name is printed as it is, once the spaces around it are dropped. One that can't be, because it has a control character such as a tab, a line separator or a mark of text direction, is a bad row in either file. So is a row of the log whose reply comes before its receipt (t3 before t2). A bad row refuses the whole file, with its line number.

| Option | Meaning |
|-|-|
| `--steps FILE` | Known steps, as CSV with the header `device,from,to`, in the reference's time. Leave `to` empty if you know the moment. A device's marks that share a moment count as one. Exchanges that may overlap a mark are left out, and counted. |
| `--at TIME` | Also give every device's offset at this moment of the reference's time, written like a timestamp in the log. |
| `--max-drift PPM` | The fastest that a clock can drift. The default is 500. |
| `--wander PPM` | How far a clock's drift may be, either way, from one central drift in each stretch. The default is 0. |
| `--tolerance MS` | How far a timestamp may be from the clock's line, which only `--wander` lets bend. One that you give is also added to the offset's ±, since the clock may be that far off its line. The default allows only for rounding: one unit in the last digit of the device's timestamps, plus one in the reference's, so 2 ms for a log in milliseconds. If the device's are far finer, it also covers the drift in one of the reference's units. Raise it for clocks that tick more coarsely than they're logged. |

Each of these may be given only once. A repeat, even with the same value, gets exit code 2, no report, and a message that names the option.

## Method
An *allowed* clock never jumps. Its drift may change at any time, but stays within `--wander` of one central drift, and neither passes `--max-drift`. So its offset is a line that can bend only so far. With no wander the line is straight, and the clock is *steady*. No message arrives before it's sent, so each request puts a floor under that line and each reply a ceiling over it, and delay only moves them apart.

- **The step test** asks whether any such line passes between all the floors and ceilings. If none does, the shortest runs of exchanges that show it are named. The step came between the first and last exchange of a run, or while one of them was in flight.
- **The uncertainty** reaches to every line that does pass. The offset's also reaches `--tolerance` past them, if you give one, and is never less than half the fastest round trip.
- **The estimate** takes its central drift from a Theil-Sen regression over the fastest exchanges, weighted against any delay beyond the usual, and kept among the lines that pass. An exchange that's far from the rest still has a say if their scatter leaves more open than its delay does. Its offset is midway between the least and the most that an allowed clock with that central drift could be ahead at `to`, or at the time in `--at`.

A step *back* during an exchange takes as much off its round trip, so it can hide a delay. An exchange that's well clear of the step, on its other side, says what the clock read there, and so shows whether that may have happened. That decides what's left out near a mark, and how far a named interval reaches.

## Limits
### Steps that it can miss
- **A small step can look like delay or drift.** One that's smaller than the round trip can look just like a change in delay, and one in a long gap between exchanges can look like drift. No test can see those, and the ± assumes that there are none, so mark the steps that you know of.
- **The more wander you allow, the larger a step can hide between two exchanges.** Each ppm can hide up to 2 ms more in a gap of 1000 s.
- **A jump forward in the last exchange passes for a slow reply,** however large it is. The stretch is fitted with no remark, and the offset is the one from before the jump.
- **A step back is taken to hide at most 5 s of a trip,** where no exchange on its other side shows more. A longer one may be fitted, and the true offset can then be outside the ±. There's no option for it, so if your trips can be longer, widen the mark.
- **A step just after a step back during an exchange may go unnamed.** Once you mark the first, the second may not show at all, and `--at` is then wrong for a time between them.
- **Two steps close together aren't allowed for.** A named interval can then miss its step by up to 5 s, or be as wide as a jump forward that came during an exchange. With both steps inside one mark, or in marks that share a moment, a fit can cross the mark.
- **A step that only left-out exchanges show isn't named.** The first table still has the fit of the others. If `--at` is `unknown` because of them, no remark says why.

### Refusals
- **"Most likely" assumes a single step.** If there were two, that narrower interval may hold neither.
- **A clock that bends by more than the wander and the tolerance allow is refused.** A change in drift can't always be told from a step, and one fit would misreport either.
- **A marked step back during a trip of over 5 s may be refused until you widen the mark.** Widen it to reach the exchange that the refusal names.
- **The reference is the truth.** Its own step shows as one in every device, and has to be marked for each.

### Figures
- **The wander that a refusal asks for is only a floor.** Delay can hide some of a bend, so give the wander that your clocks can really have, or the ± may miss. The gate above is 80 ms ahead, but `--wander 1.799` gives 79.799 ± 0.200.
- **With an `unknown` drift, a distant `--at` rests wholly on `--max-drift`.** The exchanges can't check that limit, so a clock that's over it may be outside the ±, and gets no remark.
- **One delayed exchange after a long silence can move the offset by half its delay.** The ± still covers the truth.
- **Rounding can make `best_rtt_ms` negative.** In a log of whole seconds, the reference's clock may tick during an exchange while the device's doesn't, which gives -1000.000.

### Files
- **A steps file that's cut off may still be read, with no warning,** since its last row needs no line ending. `fan,1100,1900` that's cut to `fan,1100,` marks just one moment.
- **One device's rows are taken to keep one precision.** If some are in whole seconds and others in milliseconds, the rounding can be called a step, so you must give `--tolerance`.

## What's proved
The rules below hold for any timestamps, marks and limits. Apart from the first, they're about the figures that are worked out: reading the files and options, and printing the report, are only tested.

What they say of a true offset or drift assumes an allowed clock (see Method), with no unmarked step, whose timestamps are within the tolerance of its line. A `--tolerance` that you give replaces the default, so it has to cover the log's rounding as well as the clock's straying.

The proofs count drifts in whole parts in 10^18. With `--wander`, a stretch is allowed one more part if it needs it, for rounding.

**A log that's cut off**
- Part of a line is never read as a row. The log is cut at its last line ending, with one warning if that leaves anything out, and none otherwise.

**Which exchanges, and which limits**
- Each device is judged with its own marks, and with `--max-drift`, `--wander` and `--tolerance` as you gave them. The default tolerance covers timestamps that were rounded down or to the nearest unit, if a device's rows keep one precision.
- Marks that share a moment become one, from the earliest start to the latest end, and others stay apart. Repeating a mark, or adding one inside another, leaves the same marks. The rules below are about those.
- Only a mark splits a device's exchanges. Each is in exactly one stretch, or is counted as left out.
- An exchange is left out only if it's near a mark, or is the next one beyond those that are, however far off. Near means within 5 s, the median round trip or twice the time from t1 to t4, whichever is longest, plus four times the tolerance. A step back never makes a distant mark near, however large it is.

A jump forward during an exchange looks like a slow trip, so a large one does make a distant mark near.

**A fit**
- A slow network is never called a step. A stretch is fitted if an allowed clock could have produced it, with any delays, and is refused otherwise.
- More wander never turns a fitted stretch into a refused one.
- The clock's true drift at every moment, and its offset at the time in `to`, are within the uncertainty, after rounding to the printed digits. That holds even if it strays from its line within a `--tolerance` that you gave, and the drift is then the line's.
- The drift is `unknown` only if every exchange has the same t2 and t3.
- The offset's uncertainty is at least half the fastest round trip. Beyond that, neither uncertainty is wider than it has to be to reach every *possible* clock, which is an allowed one that could have produced the stretch. For the drift, that counts moments outside the stretch too.
- The offset is midway between the least and the most that a possible clock with the estimated central drift could be ahead, to its last digit.
- The estimate is itself a possible clock, to its last digit. So delayed exchanges can't drag it anywhere that the others rule out. How far they move it short of that is only tested.
- A fit is flagged for the remark on `--max-drift` just when its drift is known, and a possible clock reaches that limit at some moment, even outside the stretch. So a clock that breaks only that limit is refused, or flagged, or has an `unknown` drift.

**The offset at a chosen time**
- A device has one just when it has a fitted stretch that no mark separates from that time, the time isn't in a mark, and left-out exchanges don't contradict the fit. It comes from that stretch.
- They contradict it if it would be refused with them put back. For a time before `from`, that counts those with a t2 before `from`, and for a time after `to`, those with a t3 after `to`. It doesn't count one whose t2 or t3 is in a mark or beyond it.
- What's said above of the offset at `to` holds for it too: it's midway, the true offset is within its uncertainty, and that's at least half the fastest round trip and otherwise no wider than it has to be. The clock has to be an allowed one all the way to that time, which only left-out exchanges can check before `from` or after `to`.
- At a fitted row's `to`, the offset and its uncertainty are that row's.

**Steps**
- The wander that a refusal asks for is a multiple of 0.001 ppm, and is exact: with it the stretch is fitted, and with 0.001 less it's refused. There's no figure just when no wander would do.
- No fit crosses a mark. All of its exchanges were over before the mark, or all began after it, from the request leaving to the reply arriving.
- A refusal names at least one interval, and no allowed clock explains the exchanges inside it. So the clock stepped there, or broke one of your limits. That doesn't cover the narrower "most likely" interval.

Those last two assume a clock that runs at half speed or more. They hold for any delay, unless it went back during an exchange. If it did, no log can rule out every hidden delay, and they hold only if:
- each trip that was under way then took at most 5 s, and
- there was no second step close by, other than one with its own mark. Close means before the nearest exchange that's over 10 s away, on either side. Two steps inside one mark are close too.

## What's only tested
- Reading the files and options, including the finest digit that the default tolerance starts from.
- That a log that's cut off gets the same report and exit code as its whole lines, and the warning's words and line number.
- Writing numbers as digits, laying out the report, the row suggested for the steps file, and the exit codes.
- That a flagged fit's remark is printed, and that a clock over `--max-drift` gets it however its timestamps were rounded.
- That a refusal's figure is printed, and in which order, and that marks cut a log into the same stretches with any wander.
- That `--at` only adds its table, and that the table has each device's offset for the time that you gave, in order.
- That a clock is fitted if it uses all of its wander around a drift such as 1/3 ppm.
- That each name is either refused, or printed as it is and matched by its suggested row.
- That a hidden trip of over 5 s is caught too, if it's the nearest exchange to the step, there's another beyond it, and the two don't overlap. Other marks may lie between them, but no other step.
- That the whole report stays the same when a mark is repeated, or one is added inside another.
- Exactly which exchanges near a mark are kept.
- That delayed exchanges don't move the estimate among the lines that pass, when the others agree.
- That every step that shows within a stretch is named, that a lone step's interval is narrow, and the "most likely" interval inside one.
- The whole report, against simulated clocks with known steps, bends, delays, overlaps and rounding. No real device's log has been tried.
- That no input makes it panic. A million exchanges take a second or two to fit, and 130 to 200 MB. `--at` adds up to a second and a half. Refusing a slow bend in as many takes 4 or 5 s. With `--wander` it takes 7 to 12 s, or 25 s if the reference also replied out of order.
