import ./simulated { DriftPpb, OffsetSeconds, TrueClock, limits, millisecond, minute, start }
import ./steps

const no_drift = Limits { max_drift: 0, tolerance: 0 }

test "an interval reaches a round trip past its exchanges, or 5 s at an end of the log" {
  log = TrueClock {}.each_minute(0, 2) + TrueClock { offset: second }.each_minute(2, 4)
  trip = 20 * millisecond
  expect of_run(log, 1, 2, no_drift)
    == Interval { from: start + minute - trip, to: start + 2 * minute + trip }
  expect of_run(log, 0, 3, no_drift)
    == Interval { from: start - 5 * second, to: start + 3 * minute + 5 * second }
}

test "an interval holds a request or a reply whose delay a step back hid" {
  // The clock goes back 31 s, during a trip of 30 s.
  (before, after) = (TrueClock {}, TrueClock { offset: -31 * second })
  time = start + 2 * minute
  (outbound, back) = each((30 * second, 0), (0, 30 * second))
  caught = Exchange {
    ..after.exchange(time, outbound, back),
    device_send: before.exchange(time, outbound, back).device_send,
  }

  log = before.each_minute(0, 2) + [caught] + after.each_minute(3, 5)
  slack = 10 * millisecond
  expect of_run(log, 2, 2, no_drift)
    == Interval { from: min(time, time - outbound - slack), to: max(time, time + back + slack) }
}

test "an exchange at the same moment doesn't narrow an interval" {
  tied = TrueClock {}.exchange(start, 0, 0)
  caught = Exchange { ..tied, device_receive: start - 5 * second }
  expect of_run([tied, caught, tied], 1, 1, no_drift)
    == Interval { from: start - 5 * second, to: start + 5 * second }
}

test "in a dense log, exchanges over 10 s away keep an interval narrow" {
  log = List.filled_by(40, at => {
    TrueClock { offset: if at < 20 { 0 } else { minute } }.exchange(start + at * second, 0, 0)
  })

  (from, to) = (start + 19 * second, start + 20 * second)
  expect of_run(log[8..32], 11, 12, no_drift) == Interval { from, to }
  expect of_run(log[9..31], 10, 11, no_drift)
    == Interval { from: from - 5 * second, to: to + 5 * second }
}

test "however large a step is, it's named between the exchanges on either side of it" (
  drift_ppb: DriftPpb,
  jump: OffsetSeconds,
) {
  if jump == 0 { return }
  (before, after) = (TrueClock { drift_ppb }, TrueClock { offset: jump * second, drift_ppb })
  var log = before.each_minute(0, 5) + after.each_minute(5, 10)

  // The step comes before the sixth exchange, during it or after it.
  unstepped = before.each_minute(5, 6)[0]
  log[5] = each(log[5], Exchange { ..log[5], device_send: unstepped.device_send }, unstepped)
  [suspect] = steps.find_suspects(log, limits) else panic("there's one step")
  named = of_run(log, suspect.first, suspect.last, limits)
  expect start + 4 * minute - second <= named.from and named.to <= start + 6 * minute + second
}

// Both of its trips take 4 s, and the clock jumps forward meanwhile.
fn caught_by_jump(time: Int, after: TrueClock) -> Exchange {
  Exchange { ..after.exchange(time, 0, 4 * second), device_send: time - 4 * second }
}

test "neighbors that were under way during the same jump widen its interval by at most 5 s" {
  after = TrueClock { offset: 1000 * minute }
  log = [
    caught_by_jump(start - 2 * second, after),
    TrueClock {}.exchange(start - second, 0, 0),
    after.exchange(start + second, 0, 0),
    caught_by_jump(start + 2 * second, after),
  ]

  expect of_run(log, 1, 2, no_drift)
    == Interval { from: start - 6 * second, to: start + 6 * second }
}

test "an interval is rounded outward, and stays within what a steps file can say" {
  expect rounded_out(-1, 1001) == Interval { from: -1000, to: 2000 }
  expect rounded_out(-(1 << 70), 1 << 70) == Interval { from: Int.min_value(), to: Int.max_value() }
}
