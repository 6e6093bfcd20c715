# Reviews

Nothing in these two reviews is still open. Their three bugs are fixed, and so are a second `--steps` and the offset after a marked reboot. The owner settled the other points as the program stands.

## 2027-01-06, at cf5d0ca

### Tried
- 20,000 simulated clocks with known answers: wander, lopsided delays, overlaps, rounding from seconds to nanoseconds, at most one step (marked or not), and `--at` before, among and after the exchanges. None gave a false step, a truth outside its ± when the step was marked or absent, a named interval that missed, a suggested row that didn't work, or a report that `--at` changed.
- 10,000 logs with and without a few badly delayed exchanges. Only those far from the rest dragged the estimate (see below).
- A million exchanges in nine shapes. The slowest took 10 s. A million devices, or a million marks, take about 1 GB.
- The edges of `--at` and of a mark, huge limits, repeated options, a byte order mark, doubled rows, joined logs, files cut short, a link, and the report piped back in.

### Bugs
**1. A distant mark hides an unmarked step back, and `--at` then gives a wrong offset.** This clock has a marked step at 500, and is set back an hour during its last exchange, at 3000:

    device,t1,t2,t3,t4
    a,99.990,100.000,100.000,100.010
    a,199.990,200.000,200.000,200.010
    a,1000.990,1000.000,1000.000,1001.010
    a,2000.990,2000.000,2000.000,2001.010
    a,3000.990,3000.000,3000.000,-598.990

Run it with `--at 3001`, and a steps file whose one row is `a,500,`.

- Right: the second stretch is refused, with a step named during line 6. The offset at 3001 is `unknown`, and the exit code is 1. SPEC.md has an unmarked step refused, and NOTES.md calls a negative round trip a step. The mark can't explain it, since the clock read only about 500 then, and this request left when it read 3000.990. A step back of a minute (t4 is `2941.010`) does get that answer.
- Got: both stretches fitted, "left out 1 exchange that may overlap a marked step", and exit code 0. The offset at 3001 is `+1000.000 ± 36.024`, where the truth is -3599000.
- The same happens in a log's first exchange, with a later mark. For a clock that resets to 1970 in its last exchange, a mark 30 days and 43,188 good exchanges earlier was enough.

**2. (Minor) Two kinds of file that NOTES.md allows are refused,** with exit code 2. Each should get its report.
- "Other columns are ignored", but the header `device,t1,t2,t3,t4,note,note` with the row `a,1,1,1,1,x,y` gets "two columns have the same name". So does `note,Note`.
- Spaces around a cell are said to be dropped, but the row `"a" ,1,1,1,1` gets "there's text after a cell's closing quote". A space before the opening quote is refused too.

### For the owner to decide
These may be deliberate, but each gave a wrong figure with exit code 0. Rows are `t1,t2,t3,t4`.

1. **`--tolerance` replaces the allowance for rounding.** The whole-second rows `1000,1000,1000,1000` and `2000,2000,2000,2000` could come from a clock that's 800 ms ahead. They get 0.000 ± 2000.000, but with `--tolerance 5` they get ± 10.000. Should a tolerance below the log's rounding get a warning?
2. **With `--steps` twice, the first file is ignored without a word.** Take `999.990,1000.000,1000.000,1000.010` and `2000.290,2000.000,2000.000,2000.310`, with the step at 1500 marked in the first file. One fit crosses it, and `--at 1400` gives +120.000 ± 12.000 for a clock at 0. Should it read both, or refuse? A mark whose name is mistyped gives the same figures, but with a warning.
3. **A steps file that's cut off can still be read.** `a,1100,1900` cut to `a,1100,` marks one moment. With a 300 ms step at 1500, `--at 1400` then gave +300.000 ± 26.400 for a clock at 0, and no warning.
4. **A jump forward in the last exchange passes for a slow reply, however large.** After two good rows, `2999.990,3000.000,3000.000,1700000000.010` (a device getting the date) gives 0.000 ± 36.024 at 3001. It mustn't be called a step, but should a round trip of 54 years get a remark?
5. **A fit with an `unknown` drift gets no remark on the drift limit, though `--at` rests on that limit.** The one row `999.990,1000.000,1000.000,1000.010` gives 0.000 ± 512.000 at 2000, which misses a clock at 600 ppm.
6. **One delayed exchange after a silence can still drag the estimate.** Six exchanges a minute apart all say 0 ms, with round trips of 20 to 30 ms. One more a day later, whose request took 1 s, moves the offset then from 0.000 to -495.172. Its ± of 507.172 does cover the truth.

I also saw the limits that README.md gives: a step in a long gap that looks like drift, a hidden trip of over 5 s, two steps in one mark, the least wander missing the truth, mixed precision, t3 before t2, and a cut inside a quoted cell (that one is in NOTES.md). Each behaves as described, and the first four can give a wrong offset with no warning. Earlier tickets settled most of them.

## 2027-01-06, at 9741a6e

This one looks where the review above didn't. The code is the same, so that review's two bugs are still open.

### Tried
- 20,000 simulated clocks with up to three steps, some marked, each run again with the suggested rows. None was still refused, and once every step was in a mark, no truth was outside its ±. Some steps went unnamed (see below).
- 20,000 with one step, overlapping exchanges, tied timestamps and a reference that holds a reply for up to two minutes. No named or "most likely" interval missed.
- Steps in the reference itself, shuffled rows, and 4,692 logs of bursts with three delayed exchanges among them, which moved an offset by 2.4 ms at most.
- Repeated and overlapping marks, 21 odd names through their suggested rows, line numbers past blank lines and quoted line breaks, odd numbers in options, pipes as files, and a full or closed output.
- A million exchanges in seven shapes, such as a frozen clock and two clocks under one name. Six took 4.1 s or less. A contrived one, with replies held a minute and 142,857 steps, took 17 s.

### Bugs
**1. A mark that's given twice lets a fit cross it, and the offset is then wrong.** This clock is right until 301, when it's set back 8.98 s. Its last request left at 300 and took 8 s, and the reply took 1 s:

    device,t1,t2,t3,t4
    a,99.990,100.000,100.000,100.010
    a,199.990,200.000,200.000,200.010
    a,300.000,308.000,308.000,300.020

Run it with `--at 308` and this steps file:

    device,from,to
    a,301,
    a,301,

- Right: what it gives with that row once. The last exchange is left out, the offset at 308 is `unknown`, and the exit code is 1. That exchange spans the mark, and NOTES.md has the nearest on each side checked against the nearest across it. README.md's limits don't excuse it, since there's just one step, and the exchange at 200 shows the trip of over 5 s.
- Got: the exchange is fitted, with no remark and exit code 0. Both tables give `-7990.000 ± 12.000`, where the truth is -8980.
- Two overlapping marks for the one step, `a,300.5,301.5` and `a,301,`, do the same. Each is right alone.
- Add the rows `a,391.010,400.000,400.000,391.030` and `a,491.010,500.000,500.000,491.030`, and it reports an "unmarked step between 302.998 and 400.073964", where there's none. With the mark once, they're fitted.
- A slow reply before the mark does it too. With the rows `a,99.000,100.000,100.000,99.020`, `a,191.010,200.000,200.000,191.030` and `a,291.010,300.000,300.000,291.030`, and `a,107,` twice, a clock at 0 gets -990.000 ± 12.000 at 100.
- On a fast network, the repeat loses good exchanges. Replace the first log's last row by `a,302.990,302.000,302.000,303.010` and `a,304.990,304.000,304.000,305.010`. With `a,300,` once, `--at 304` gives +1000.000 ± 12.000. With it twice, both rows are left out, and the offset is `unknown`.

### For the owner to decide
README.md names the gaps behind the first three, but each gave a wrong offset with exit code 0. Rows are `t1,t2,t3,t4`.

1. **Marking a reboot can hide the step that sets the clock afterward.** A clock restarts from 0 at 1000, and is set right at 1050: `1.990,1002.000,1002.000,2.010`, `3.990,1004.000,1004.000,4.010`, `1099.990,1100.000,1100.000,1100.010` and `1199.990,1200.000,1200.000,1200.010`. With no mark, it's refused. With the reboot marked, the first two rows are left out and counted, and `--at 1003` gives 0.000 ± 35.280, though both show the clock 1000 s behind. Should `--at` be `unknown`, or get a remark, where left-out exchanges contradict the fit?
2. **A step just after a step back during an exchange isn't named.** A clock goes back 30 s at 2000, and forward again at 2500: `999.990,1000.000,1000.000,1000.010`, `1999.990,2000.000,2000.000,1970.010`, `2999.990,3000.000,3000.000,3000.010` and `3999.990,4000.000,4000.000,4000.010`. Only the first step is named. With its suggested row, `--at 2400` gives 0.000 ± 26.400, where the truth is -30000. Should the interval reach the next exchange, when that one contradicts the t4?
3. **With two small steps, "Most likely" can hold neither.** A clock is 50 ms ahead from 1500 to 3500, and otherwise right. Exchanges at 1000, 2000, 3000 and 4000, with 10 ms trips, get "Most likely between 1999.526236 and 3000.573714". With a mark at 2500, `--at 1400` gives +20.000 ± 12.000 for a clock at 0. One step there does explain the log. Should the line say that it assumes a single step?
4. **(Minor) `best_rtt_ms` can be negative in a fitted row.** The whole-second rows `1000,1000,1001,1000` and `2000,2000,2000,2000` get -1000.000. That's only rounding, but nothing tells the user so.
