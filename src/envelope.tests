import ./seconds { second }
import ./simulated { DriftPpb, OffsetSeconds, TrueClock, millisecond }

test "20 ms of play over 100 minutes leaves 3.33 ppm either way" {
  exchanges = TrueClock {}.each_minute(0, 101)
  exact = Limits { max_drift: 500 * ppm, tolerance: 0 }
  expect central_drifts(exchanges, exact)
    == Drifts { slowest: -10 * ppm / 3, fastest: 10 * ppm / 3 }
}

test "a jump is only a step if neither drift nor delay can explain it" {
  // A minute at 500 ppm is 30 ms, and the delays hide 20 ms more.
  exact = Limits { max_drift: 500 * ppm, tolerance: 0 }
  sign = each(-1, 1)
  before = TrueClock {}.each_minute(0, 1)
  most = sign * 50 * millisecond
  expect is_explained(before + TrueClock { offset: most }.each_minute(1, 2), exact)
  expect not is_explained(before + TrueClock { offset: most + sign }.each_minute(1, 2), exact)
}

test "no network makes a steady clock look unsteady" (
  offset: OffsetSeconds,
  drift_ppb: DriftPpb,
  count: u8,
  seed: Int,
) {
  exchanges = TrueClock { offset: offset * second, drift_ppb }.over_bad_network(count, seed)
  expect is_explained(exchanges, simulated.limits)
}

// The slow way: every request and every reply together limit the line's slope.
fn drifts_by_pairs(exchanges: [Exchange], limits: Limits) -> (i128, i128)? {
  var low = i128(-limits.max_drift), high = i128(limits.max_drift)
  for request in exchanges {
    for reply in exchanges {
      run = i128(reply.reference_send) - request.reference_receive
      rise = i128(reply.device_receive) - request.device_send - run + 2 * i128(limits.tolerance)
      if run > 0 { high = min(high, (rise * scale).floor_div(run)) }
      if run < 0 { low = max(low, -(rise * scale).floor_div(-run)) }
      if run == 0 and rise < 0 { return none }
    }
  }

  if low <= high { (low, high) } else { none }
}

fn expect_same_as_pairs(exchanges: [Exchange], limits: Limits) {
  found = central_drifts(exchanges, limits)
  expect found.map(drifts => (i128(drifts.slowest), i128(drifts.fastest)))
    == drifts_by_pairs(exchanges, limits)
  expect is_explained(exchanges, limits) == (found is not none)
}

test "matches trying every pair, on any timestamps" (exchanges: List<Exchange>, limits: Limits) {
  expect_same_as_pairs(exchanges, limits)
}

test "matches trying every pair, on a clock that may step" (
  drift_ppb: DriftPpb,
  step: i16,
  seed: Int,
) {
  before = TrueClock { drift_ppb }.over_bad_network(15, seed)
  after = TrueClock { offset: step, drift_ppb }.over_bad_network(15, seed ^ 1)
  expect_same_as_pairs(before + after, simulated.limits)
}
