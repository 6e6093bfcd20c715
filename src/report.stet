// Lays out the results: a table with a row for each stretch, and then each device's remarks.
// A second table can give each device's offset at one time.
import csv
import unicode
import ./analysis { Analysis, Stretch }
import ./envelope { Limits, MaxDrift }
import ./exchange { Exchange }
import ./fit { Estimate }
import ./interval { Interval }
import ./seconds { fixed_point }
import ./steps { Suspect }

const headings: List<Text> = [
  "device", "from", "to", "exchanges", "offset_ms", "±ms", "drift_ppm", "±ppm", "best_rtt_ms",
]

// Microseconds print as milliseconds, and parts per billion as parts per million.
fn estimate_cells(estimate: Estimate) -> List<Text> {
  claim result.size == 2

  sign = if estimate.value > 0 { "+" } else { "" }
  ["{sign}{fixed_point(estimate.value, 3)}", fixed_point(estimate.uncertainty, 3)]
}

// The times in a stretch's `from` and `to`.
fn row_times(stretch: Stretch) -> (Text, Text) {
  from = stretch.exchanges[0].reference_receive
  (seconds.format(from), seconds.format(exchange.last_reply(stretch.exchanges)))
}

fn table_row(device: Str, stretch: Stretch) -> List<Text> {
  // The time in `to` is the one that the offset is for, and each estimate is in its own columns.
  claim if stretch.outcome is :fitted(fitted) and fitted.describes(stretch.exchanges) {
    result.size == headings.size
      and result[2] == seconds.format(fitted.at)
      and result[4..6] == estimate_cells(fitted.offset)
      and if fitted.drift is some(drift) { result[6..8] == estimate_cells(drift) }
  }

  (from, to) = row_times(stretch)
  var cells: List<Text> = [device, from, to, "{stretch.exchanges.size}"]
  match stretch.outcome {
    :fitted(fitted) => {
      cells += estimate_cells(fitted.offset)
      cells += if fitted.drift is some(drift) { estimate_cells(drift) } else { ["unknown", "-"] }
      cells.push(fixed_point(fitted.best_round_trip / fit.microsecond, 3))
    }
    :refused(_) => cells += ["refused", "-", "-", "-", "-"]
  }

  cells
}

fn between(times: Interval) -> Text {
  "between {seconds.format(times.from)} and {seconds.format(times.to)}"
}

fn where_in_log(run: [Exchange]) -> Text {
  (first, last) = (run[0], run[run.size - 1])
  if run.size > 1 { return " (lines {first.line} and {last.line})" }
  ", during the exchange at {seconds.format(first.reference_receive)} (line {first.line})"
}

// The row of a steps file that would mark these times.
fn mark_row(device: Str, times: Interval) -> Text {
  var row = csv.Writer.for_programs(',', line_ending: :lf)
  row.write_row([device, seconds.format(times.from), seconds.format(times.to)])
  row.take_text()
}

fn refusal(device: Str, exchanges: [Exchange], suspect: Suspect, limits: Limits) -> Text {
  claim any times: Interval {
    interval.holds_run(times, exchanges, suspect.first, suspect.last, limits)
      and result.starts_with("{device}: unmarked step {between(times)}")
  }

  Suspect { first, likely_first, last } = suspect
  times = interval.of_run(exchanges, first, last, limits)
  var text = "{device}: unmarked step {between(times)}{where_in_log(exchanges[first..last + 1])}\n"
  if likely_first != first {
    likely = interval.of_run(exchanges, likely_first, last, limits)
    inside = between(Interval { from: max(likely.from, times.from), to: min(likely.to, times.to) })
    text.add("  Most likely {inside}{where_in_log(exchanges[likely_first..last + 1])}.\n")
  }

  text + "  To mark it, add this row to the --steps file: {mark_row(device, times)}"
}

fn in_ppm(drift: MaxDrift) -> Text { fixed_point(drift, 12).without_trailing_zeros() }

fn other_causes(limits: Limits) -> Text {
  max_drift = in_ppm(limits.max_drift)
  tolerance = fixed_point(limits.tolerance, 6).without_trailing_zeros()
  "  Network delay can't explain this. If the clock didn't jump, its drift is over {max_drift} ppm\n"
    + "  (--max-drift), or it strayed over {tolerance} ms from a steady drift (--tolerance).\n"
}

fn needs_wander(device: Str, stretch: Stretch, wander: MaxDrift) -> Text {
  (from, to) = row_times(stretch)
  "{device}: from {from} to {to} a clock with no step needs --wander {in_ppm(wander)} or more\n"
}

fn over_limit(device: Str, stretch: Stretch, limits: Limits) -> Text {
  (from, to) = row_times(stretch)
  "{device}: from {from} to {to} the drift may be over {in_ppm(limits.max_drift)} ppm "
    + "(--max-drift), which the ± doesn't cover\n"
}

fn remarks(result: Analysis) -> Text {
  device = result.device
  var text = ""
  for stretch in result.stretches {
    :refused(refused) = stretch.outcome else continue
    for suspect in refused.suspects {
      text.add(refusal(device, stretch.exchanges, suspect, result.limits))
    }
  }

  if not text.is_empty() { text.add(other_causes(result.limits)) }
  for stretch in result.stretches {
    if stretch.outcome is :refused(refused) and refused.wander is some(wander) {
      text.add(needs_wander(device, stretch, wander))
    }
  }

  for stretch in result.stretches {
    if stretch.outcome is :fitted(fitted) and fitted.may_be_over_limit {
      text.add(over_limit(device, stretch, result.limits))
    }
  }

  if not result.left_out.is_empty() {
    count = result.left_out.size.with_noun("exchange", "exchanges")
    ending = if result.stretches.is_empty() { ", which leaves nothing to fit" } else { "" }
    text.add("{device}: left out {count} that may overlap a marked step{ending}\n")
  }

  text
}

// The device is on the left, and its figures are on the right.
fn lay_out(rows: [List<Text>]) -> Text {
  alignments = List.filled_by(rows[0].size, at => if at == 0 { unicode.Align.left } else { :right })
  unicode.format_table(rows, alignments)
}

pub fn render(results: [Analysis]) -> Text {
  var rows: List<List<Text>> = [headings]
  for result in results {
    for stretch in result.stretches { rows.push(table_row(result.device, stretch)) }
  }

  var text = lay_out(rows)
  for result in results {
    paragraph = remarks(result)
    if not paragraph.is_empty() { text.add("\n{paragraph}") }
  }

  text
}

// One device's offset at a chosen time, or none if there's no fit to give it from.
pub data DeviceOffset { device: Text, offset: Estimate? }

pub fn render_offsets(time: Int, offsets: [DeviceOffset]) -> Text {
  var rows: List<List<Text>> = [["device", "at", "offset_ms", "±ms"]]
  for one in offsets {
    var cells: List<Text> = [one.device, seconds.format(time)]
    cells += if one.offset is some(offset) { estimate_cells(offset) } else { ["unknown", "-"] }
    rows.push(cells)
  }

  lay_out(rows)
}
