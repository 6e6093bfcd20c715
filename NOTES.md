# Notes

## Rules that must always hold
An *allowed* clock never jumps, and its drift stays within `--wander` of one central drift in each stretch. Neither drift ever passes `--max-drift`. With no wander, it's a *steady* clock.

1. A slow network is never called a step: an allowed clock is never refused, however long or lopsided its delays.
2. An allowed clock's true offset, at `to` and at the time in `--at`, is within the reported uncertainty, and so is its drift throughout. So is the offset of one that strays from an allowed clock within `--tolerance`.
3. An offset's uncertainty, in either table, is never less than half the fastest round trip, however many exchanges agree.
4. Nothing is fitted to exchanges that no allowed clock could have produced, and the refusal names an interval that holds a step.
5. No fit crosses a marked step, and `--at` carries no offset across one.
6. A few badly delayed exchanges don't drag the estimate. With `--wander`, they move the offset only within what the others allow.
7. Wherever a log is cut off, it gets the answer for its whole lines, and a warning if part of a line was left out.
8. A steady clock that drifts faster than `--max-drift` is refused, or gets the remark, or has its drift shown as `unknown`.
9. More wander never turns a fitted stretch into a refused one, and the `--wander` that a refusal asks for is exact: with it the stretch is fitted, and with 0.001 less it's refused.
10. The two tables agree. `--at` only adds the second, and at a fitted row's `to` it gives that row's offset and uncertainty.
11. Repeating a mark, or adding one inside another, never changes an answer.
12. An exchange is never left out for a distant mark just because its clock went back a long way.
13. `--at` never carries a fit toward left-out exchanges that contradict it: if the stretch would be refused with them put back, the offset is `unknown`, and otherwise they have no effect on it. For a time before `from`, those are the ones with a t2 before `from`, and for a time after `to`, the ones with a t3 after `to`. One counts only if its t2 and t3 are in no mark, and have no mark between them and the fit.

Rules 2, 4 and 5 hold within README.md's limits on a step back and on steps that are close together.

## Other rules

### Reading the files and options
- A row with an empty name or timestamp is a bad row. A log with no exchanges is refused too.
- A log that's cut off gets its warning even if it's then refused. A CR with no LF after it isn't a line ending. A line break inside a quoted cell is one, so a log that's cut off on a later line of that cell is refused for its unclosed quote.
- A timestamp, in a file or in `--at`, must be within ±9223372036 seconds. Digits past the nanosecond are dropped, and exponents aren't read.
- Column names may be in any order and case, and other columns are ignored, even if they share a name. A repeat of a column that's read refuses the file, in any case of letters.
- Spaces, tabs and line breaks around a cell's text are dropped, and so are spaces and tabs outside its quotes. Any other stray quote refuses the file. Spaces around the time in `--at` make it a bad option.
- Device names are compared exactly, and reported in byte order.
- A mark for a device that isn't in the log gets a warning on standard error, and doesn't change the exit code.
- The default tolerance goes by the finest timestamp that each clock has in that device's rows, since loggers drop trailing zeros. The times in a mark and in `--at` are taken as exact, and have no part in it.

### Fits
- A stretch whose drift is `unknown` still counts as fitted.
- Drifts are worked out to a part in 10^18. With any wander, that's rounded in the clock's favor, so a stretch that needs exactly all of its wander may get a ± that's 0.001 wider. With none, a drift has to be a whole number of those parts, so a log that leaves only a drift such as exactly 1/3 ppm is refused, and said to need `--wander 0.001`.
- The drift's ± and the remark on the drift limit count the whole wander around every central drift that's possible, even if the exchanges leave the clock no time in the stretch to reach that far.
- Where the regression gives no drift, as for exchanges that share one midpoint, the central drift is midway between the least and the most that it can be.

### Refusals
- A negative round trip, beyond what the tolerance and drift allow, is a step during that exchange.
- A named interval runs from the earliest that its first request can have left to the latest that its last reply can have arrived, rounded outward to a microsecond. The exchange on each side of it, and the nearest that's over 10 s away, set those times. Where the stretch has none that far away, or the reference's timestamps don't put the neighbor before or after, it reaches at least 5 s past its own.
- A slow exchange in the middle of a run widens its interval only if the step doesn't show without it.
- Suspect intervals with no exchange between them are reported as one.
- A device's paragraph has its refusals and their explanation, then the wander that each refused stretch needs, then its remarks on the drift limit, each in the order of its stretches, and then the count of exchanges left out.

### Marks
- A mark includes both of its ends.
- An exchange may overlap a mark if the mark is within one round trip of its t2 to t3. That's its own round trip or the device's median, whichever is longer, widened for the tolerance and the drift limit. A negative round trip counts as its size or 5 s, whichever is less, in the median too.
- An exchange is also left out if the clock may have gone back during it. That's asked of those within 5 s of a mark, and of the nearest on each side. It's kept if an exchange across the mark shows that the clock there couldn't have given its timestamp. For those within 5 s, that's the nearest one that's over 5 s from every mark, and they're all left out if there's none before the next mark. All are also checked against the nearest across the mark, if there is one, however many marks lie between the two. An exchange that may itself overlap a mark is never the one that they're checked against.
