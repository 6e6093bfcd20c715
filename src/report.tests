// These tests log a clock whose steps are known, and hold the printed report against that truth.
// They use none of the program's reasoning about when an exchange was under way.
import random
import ./envelope { ppb, ppm }
import ./input
import ./seconds { second }
import ./simulated { DriftPpb, TrueClock, WanderPpb, start }

const exchange_count = 16

type StepCount = Int where 0 <= it <= 4

data Step { at: Int, size: Int }

data History { clock: TrueClock, wander_ppb: WanderPpb, steps: List<Step>, log: Text }

fn History.offset_at(self, time: Int) -> Int {
  @clock.offset_at(time) + @steps.sum(step => if step.at <= time { step.size } else { 0 })
}

// Up to `most`, with each order of magnitude as likely.
fn up_to(most: Int, edit rng: random.Rng) -> Int { rng.below(most / 10.pow(rng.below(8)) + 1) }

// Half of the steps go back by about the length of the leg that they're in, and so hide it.
fn step_during(from: Int, until: Int, edit rng: random.Rng) -> Step {
  at = from + rng.below(until - from + 1)
  size = (1 - 2 * rng.below(2)) * up_to(1000 * second, edit rng)
  Step { at, size: if rng.below(2) == 0 { size } else { from - until + size / 1000 } }
}

fn rounded_down(time: Int, places: Int) -> Text {
  if places == 0 { return "{time / second}" }
  fixed_point(time / 10.pow(9 - places), places)
}

// Whether a device waits for each reply, or may have several exchanges under way.
type Pace = in_turn | overlapping

// For each exchange, the times that bound its four legs: the wait before it, the request, the
// reference's turn and the reply. No trip takes over 5 s.
fn make_legs(pace: Pace, edit rng: random.Rng) -> List<List<Int>> {
  var legs = List<List<Int>>(), ready = start
  longest_wait = 10.pow(8 + rng.below(5))
  for _ in 0..exchange_count {
    var times: List<Int> = [ready]
    for most in [longest_wait, 5 * second, second, 5 * second] {
      // Overlaps need waits and trips that are both near their limits.
      is_long = pace == :overlapping and rng.below(2) == 0
      length = if is_long { rng.below(most + 1) } else { up_to(most, edit rng) }
      times.push(times[times.size - 1] + length)
    }

    ready = if pace == :in_turn { times[4] } else { times[1] }
    legs.push(times)
  }

  legs
}

data Plan {
  pace: Pace,
  drift_ppb: Int,
  wander_ppb: WanderPpb = 0,
  step_count: Int,
  step_spacing: Int = 1,  // A step may come in any leg of one exchange in this many.
  seed: Int,
}

fn make_history(plan: Plan) -> History {
  Plan { pace, drift_ppb, wander_ppb, step_count, step_spacing, seed } = plan
  var rng = random.new(seed)
  legs = make_legs(pace, edit rng)
  clock = if wander_ppb == 0 {
    TrueClock { drift_ppb }
  } else {
    simulated.wandering(drift_ppb, wander_ppb, seed)
  }

  var history = History { clock, wander_ppb, steps: [], log: "device,t1,t2,t3,t4\n" }
  var stepped = Set<Int>()
  for _ in 0..step_count {
    at = step_spacing * rng.below(exchange_count / step_spacing)
    if step_spacing > 1 and stepped.has(at) { continue }
    stepped.add(at)
    leg = rng.below(4)
    history.steps.push(step_during(legs[at][leg], legs[at][leg + 1], edit rng))
  }

  (device_places, reference_places) = (3 * rng.below(4), 3 * rng.below(4))
  for times in legs {
    four = times[1..]
    t1 = rounded_down(four[0] + history.offset_at(four[0]), device_places)
    t4 = rounded_down(four[3] + history.offset_at(four[3]), device_places)
    (t2, t3) = (rounded_down(four[1], reference_places), rounded_down(four[2], reference_places))
    history.log.add("a,{t1},{t2},{t3},{t4}\n")
  }

  history
}

fn History.report(self, mark_rows: [Text]) -> Text { @report_with(mark_rows, @wander_ppb) }

fn History.report_with(self, mark_rows: [Text], wander_ppb: Int) -> Text {
  render([@analyze(mark_rows, wander_ppb)])
}

fn row_from(from: Int, to: Int) -> Text { "a,{seconds.format(from)},{seconds.format(to)}" }

fn row_at(time: Int) -> Text { "a,{seconds.format(time)}," }

// A row of the steps file for each step, at its very moment.
fn History.true_marks(self) -> List<Text> { @steps.map(step => row_at(step.at)) }

fn random_marks(count: Int, edit rng: random.Rng) -> List<Text> {
  List.filled_by(count, _ => row_at(start + up_to(10_000 * second, edit rng)))
}

fn settings_with(wander_ppb: Int) -> analysis.Settings {
  analysis.Settings { max_drift: 500 * ppm, wander: wander_ppb * ppb, tolerance: none }
}

fn History.analyze(self, mark_rows: [Text], wander_ppb: Int) -> Analysis {
  marked = input.read_marks("device,from,to\n{mark_rows.join("\n")}").get("a") else []
  analysis.analyze("a", input.read_log(@log)["a"], marked, settings_with(wander_ppb))
}

// A printed number, in billionths of its unit.
fn billionths(word: Str) -> Int {
  (seconds.parse(word.trim_prefix("+")) else panic("{word} isn't a number")).nanos
}

// A row of the first table, as it's printed.
data Row {
  from: Text,
  to: Text,
  count: Text,
  offset: Text,
  offset_bound: Text,
  drift: Text,
  drift_bound: Text,
}

fn Row.is_fitted(self) -> Bool { @offset != "refused" }

fn Row.stretch(self) -> Text { "from {@from} to {@to} ({@count})" }

fn rows_of(report: Str) -> List<Row> {
  report.lines().filter_map(line => {
    words = line.words().list()
    ["a", from, to, count, offset, offset_bound, drift, drift_bound, _] = words else return none
    Row { from, to, count, offset, offset_bound, drift, drift_bound }
  })
}

// Every row is fitted and holds the truth, and every exchange is either in a row or counted.
fn History.expect_truthful(self, report: Str) {
  var counted = 0
  for line in report.lines() {
    ["a:", "left", "out", count, ..] = line.words().list() else continue
    counted += billionths(count) / second
  }

  for row in rows_of(report) {
    expect row.is_fitted()
    error = (billionths(row.offset) / 1000 - @offset_at(billionths(row.to))).abs()
    expect error <= billionths(row.offset_bound) / 1000
    for truth in @clock.drifts_ppb(billionths(row.from), billionths(row.to)) {
      expect row.drift == "unknown"
        or (billionths(row.drift) - truth * 1_000_000).abs() <= billionths(row.drift_bound)
    }

    counted += billionths(row.count) / second
  }

  expect counted == exchange_count
}

test "with every step marked, nothing is refused and every fit holds the truth" (
  drift_ppb: DriftPpb,
  step_count: StepCount,
  seed: Int,
  wander_ppb: WanderPpb,
) {
  plan = Plan { pace: each(Pace.all), drift_ppb, step_count, seed }
  history = make_history(Plan { ..plan, wander_ppb: each(0, wander_ppb) })
  history.expect_truthful(history.report(history.true_marks()))
}

// The offset and its uncertainty, as the second table prints them.
fn printed_offset(result: Analysis, time: Int) -> (Text, Text) {
  text = render_offsets(time, [DeviceOffset { device: "a", offset: result.offset_at(time) }])
  lines = text.lines()
  ["a", at, offset, bound] = lines[1].words().list() else panic("there's no row")
  expect billionths(at) == time
  (offset, bound)
}

// NOTES.md's rule for when there's an offset. The marks are moments.
fn History.should_have_offset(self, time: Int, result: Analysis, marked: [Int]) -> Bool {
  device = input.read_log(@log)["a"]
  result.stretches.any(stretch => {
    kept = stretch.exchanges
    (from, to) = (kept[0].reference_receive, exchange.last_reply(kept))
    exchanges = device.exchanges.filter(one => {
      (t2, t3) = (one.reference_receive, one.reference_send)
      is_toward_time = (time < from and t2 < from) or (time > to and t3 > to)
      kept.has(one)
        or (is_toward_time and is_unmarked(t2, to, marked) and is_unmarked(t3, to, marked))
    })

    put_back = input.Device { ..device, exchanges }
    is_unmarked(time, to, marked)
      and analysis.analyze("a", put_back, [], settings_with(@wander_ppb)).is_fitted()
  })
}

fn is_unmarked(a: Int, b: Int, marked: [Int]) -> Bool {
  not marked.any(at => min(a, b) <= at <= max(a, b))
}

test "whichever steps are marked, there's an offset just where no exchange contradicts its fit" (
  drift_ppb: DriftPpb,
  step_count: StepCount,
  seed: Int,
  wander_ppb: WanderPpb,
) {
  plan = Plan { pace: each(Pace.all), drift_ppb, step_count, seed }
  history = make_history(Plan { ..plan, wander_ppb: each(0, wander_ppb) })

  // A mark that misses its step by a little leaves out the exchanges that show it.
  var rng = random.new(seed)
  marked = history.steps.map(step => step.at + (rng.below(3) - 1) * rng.below(6 * second))
  result = history.analyze(marked.map(at => row_from(at, at)), history.wander_ppb)
  for stretch in result.stretches {
    (from, to) = (stretch.exchanges[0].reference_receive, exchange.last_reply(stretch.exchanges))
    for time in [from - second, from - 1, from, to, to + 1, to + second] {
      expect (result.offset_at(time) is not none)
        == history.should_have_offset(time, result, marked)
    }
  }
}

test "with every step marked, the offset at any time holds the truth, and at `to` is the row's" (
  drift_ppb: DriftPpb,
  step_count: StepCount,
  seed: Int,
  wander_ppb: WanderPpb,
) {
  plan = Plan { pace: each(Pace.all), drift_ppb, step_count, seed }
  history = make_history(Plan { ..plan, wander_ppb: each(0, wander_ppb) })
  result = history.analyze(history.true_marks(), history.wander_ppb)
  var rng = random.new(seed), row_ends = List<Int>()
  for row in rows_of(render([result])) {
    expect printed_offset(result, billionths(row.to)) == (row.offset, row.offset_bound)
    row_ends.push(billionths(row.to))
  }

  for near in [start] + row_ends + history.steps.map(step => step.at) {
    for distance in [0, 1, up_to(10_000 * second, edit rng)] {
      for time in [near - distance, near + distance] {
        (offset, bound) = printed_offset(result, time)
        has_offset = history.should_have_offset(time, result, history.steps.map(step => step.at))
        expect (offset != "unknown") == has_offset
        if not has_offset { continue }
        expect (billionths(offset) / 1000 - history.offset_at(time)).abs()
          <= billionths(bound) / 1000
      }
    }
  }
}

test "no answer changes if a mark is repeated, has others inside it, or comes in pieces" (
  drift_ppb: DriftPpb,
  step_count: StepCount,
  seed: Int,
) {
  history = make_history(Plan { pace: each(Pace.all), drift_ppb, step_count, seed })
  var rng = random.new(seed), times: List<Int> = [start]
  var plain_rows = List<Text>(), other_rows = List<Text>()
  for step in history.steps {
    (from, to) = (step.at - up_to(10 * second, edit rng), step.at + up_to(10 * second, edit rng))
    whole = row_from(from, to)
    pieces: List<Text> = [row_from(from, step.at), row_from(step.at, to)]
    plain_rows.push(whole)
    other_rows += if rng.below(2) == 0 { [whole] } else { pieces }
    inside = pieces + [whole, row_from(step.at, step.at), row_from(from, from), row_from(to, to)]
    for _ in 0..rng.below(3) { other_rows.push(inside[rng.below(inside.size)]) }
    times += [from - 1, from, step.at, to, to + 1]
  }

  rng.shuffle(edit other_rows)
  (plain, other) = (history.analyze(plain_rows, 0), history.analyze(other_rows, 0))
  expect render([other]) == render([plain])
  for time in times { expect other.offset_at(time) == plain.offset_at(time) }
}

test "a clock over the drift limit is refused, or gets the remark, or has an unknown drift" (
  seed: Int,
) {
  // It's over by anything from a part in a billion up to stopping, or running at double speed.
  var rng = random.new(seed)
  drift_ppb = each(-1, 1) * (500_001 + up_to(999_499_999, edit rng))
  history = make_history(Plan { pace: each(Pace.all), drift_ppb, step_count: 0, seed })

  // It never steps, but marks can cut its log into stretches that are too short to refuse.
  mark_rows = random_marks(rng.below(8), edit rng)
  report = history.report(mark_rows)
  remark = "the drift may be over 500 ppm (--max-drift), which the ± doesn't cover"
  expected = rows_of(report)
    .filter(row => row.is_fitted() and row.drift != "unknown")
    .map(row => "a: from {row.from} to {row.to} {remark}")
  expect report.lines().filter(line => line.starts_with("a: from ")).join("\n")
    == expected.join("\n")
}

fn History.expect_steps_named(self) {
  var suggested = List<Text>(), named = List<Text>(), latest = (0, 0)
  for line in @report([]).lines() {
    words = line.words().list()
    if words is ["To", "mark", ..] { suggested.push(words[words.size - 1]) }
    if words is ["Most", "likely", "between", likely_from, "and", likely_to, ..] {
      expect latest.0 <= billionths(likely_from)
        and billionths(likely_to.trim_suffix(",")) <= latest.1
    }

    ["a:", "unmarked", "step", "between", from, "and", ending, ..] = words else continue
    to = ending.trim_suffix(",")
    latest = (billionths(from), billionths(to))
    expect @steps.any(step => latest.0 <= step.at <= latest.1)
    named.push("a,{from},{to}")
  }

  expect suggested == named
  marked = @report(suggested)
  expect not marked.contains("refused")
  if @steps.size == suggested.size and suggested.size <= 1 { @expect_truthful(marked) }
}

test "each named interval holds a step, and marking those leaves nothing to refuse" (
  drift_ppb: DriftPpb,
  step_count: StepCount,
  seed: Int,
) {
  make_history(Plan { pace: :in_turn, drift_ppb, step_count, step_spacing: 2, seed })
    .expect_steps_named()
}

// With overlaps, a second step that's near the first can still mislead it. See README.md.
test "the named interval holds a step among exchanges that overlap" (
  drift_ppb: DriftPpb,
  seed: Int,
) {
  make_history(Plan { pace: :overlapping, drift_ppb, step_count: 1, seed }).expect_steps_named()
}

test "the named interval holds a step in a clock that wanders" (
  drift_ppb: DriftPpb,
  wander_ppb: WanderPpb,
  seed: Int,
) {
  make_history(Plan { pace: each(Pace.all), drift_ppb, wander_ppb, step_count: 1, seed })
    .expect_steps_named()
}

test "each named interval holds a step when a reference in whole seconds reorders exchanges" {
  make_history(Plan {
    pace: :in_turn,
    drift_ppb: 0,
    step_count: 3,
    step_spacing: 2,
    seed: -2015263,
  }).expect_steps_named()
}

test "a stretch is fitted from the printed wander up, and marks cut the log the same with any" (
  drift_ppb: DriftPpb,
  wander_ppb: WanderPpb,
  step_count: StepCount,
  seed: Int,
) {
  var rng = random.new(seed)
  history = make_history(Plan { pace: each(Pace.all), drift_ppb, wander_ppb, step_count, seed })
  mark_rows = random_marks(rng.below(3), edit rng)
  plain = history.report_with(mark_rows, 0)
  rows = rows_of(plain)
  needed = rows.map(row => {
    opening = "a: from {row.from} to {row.to} a clock with no step needs --wander "
    figure = plain.lines().filter_map(line => line.strip_prefix(opening)).first()
    if row.is_fitted() {
      0
    } else if figure is some(text) {
      billionths(text.cut(' ').0) / 1_000_000
    } else {
      Int.max_value()
    }
  })

  var tried: List<Int> = [wander_ppb, 1_000_000_000]
  for least in needed {
    if 0 < least < Int.max_value() { tried += [least - 1, least] }
  }

  for wander in tried {
    found = rows_of(history.report_with(mark_rows, wander))
    expect found.map(row => row.stretch()) == rows.map(row => row.stretch())
    expect found.map(row => row.is_fitted()) == needed.map(least => wander >= least)
  }
}

test "the likely interval stays inside the named one, even where it has no witness" {
  // The exchanges at 40 tie, so an interval that began with the second would reach back 5 s.
  rows = "a,20,20,20,20\na,40,40,40,40\na,40,40,40,40\na,80,60,60,80\na,100,80,80,100"
  log = input.read_log("device,t1,t2,t3,t4\n{rows}")
  suspect = Suspect { first: 1, likely_first: 2, last: 3 }
  expect refusal("a", log["a"].exchanges, suspect, Limits { max_drift: 0, tolerance: 0 })
    .contains("between 40 and 60 (lines 3 and 5)\n  Most likely between 40 and 60 (lines 4 and 5).")
}

// If the table can show the name as it is, the report does, and the row that it suggests marks that
// device. Any other name is a bad row in both files.
fn expect_markable_or_refused(written: Str) {
  (name, cell) = (written.trim(), "\"{written.replace("\"", "\"\"")}\"")
  log = "device,t1,t2,t3,t4\n{cell},50,7,7,20\n"
  if name.is_empty() or unicode.format_table([[name]], []) != "{name}\n" {
    expect input.read_log(log) fails input.Invalid { message } and message.starts_with("line 2: ")
    expect input.read_marks("device,from,to\n{cell},7,") fails input.Invalid { message }
      and message.starts_with("line 2: ")
    return
  }

  settings = settings_with(wander_ppb: 0)
  lines = render([analysis.analyze(name, input.read_log(log)[name], [], settings)]).lines()
  expect lines[1].starts_with("{name}  ") and lines[3].starts_with("{name}: unmarked step")
  (_, some(row)) = lines[4].cut_text("--steps file: ") else panic("no row")
  expect input.read_marks("device,from,to\n{row}").keys() == [name]
}

test "any name can be marked, or else is a bad row" (name: Text) {
  expect_markable_or_refused(name)
}

test "a name with any one character, up to the direction marks, can be marked or is a bad row" {
  for code in 0..0x2070 {
    c = Char.of(code) else panic("these are all characters")
    for name in ["a{c}b", "{c}a{c}"] { expect_markable_or_refused(name) }
  }
}
