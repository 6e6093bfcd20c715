import ./envelope { ppm }
import ./seconds { second }
import ./simulated {
  Bend, DriftPpb, OffsetSeconds, TrueClock, WanderPpb, exact, millisecond, minute, start,
}

fn fitted(exchanges: [Exchange], limits: Limits = exact) -> Fit {
  fit(exchanges, limits) else panic("a steady clock was refused")
}

test "one exchange gives its midpoint, within half its round trip, and no drift" {
  exchange = TrueClock { offset: second }.exchange(start, 30 * millisecond, 10 * millisecond)
  expect fitted([exchange]) == Fit {
    at: start,
    offset: Estimate { value: 990_000, uncertainty: 20_000 },
    drift: none,
    best_round_trip: 40 * millisecond,
    may_be_over_limit: false,
    basis: Basis {
      limits: exact,
      centrals: Drifts { slowest: -500 * ppm, fastest: 500 * ppm },
      central: 0,
    },
  }
}

test "ten thousand exchanges that agree are no surer of the offset than one" {
  result = fitted(TrueClock {}.each_minute(0, 10_001))
  expect result.offset == Estimate { value: 0, uncertainty: 10_000 }
  expect result.drift == Estimate { value: 0, uncertainty: 34 }
}

test "a quick request and a quick reply in different exchanges don't beat half the round trip" {
  clock = TrueClock {}
  exchanges = [clock.exchange(start, 0, second), clock.exchange(start + 1, second, 0)]
  expect fitted(exchanges).offset == Estimate { value: 0, uncertainty: 500_000 }
}

test "a few badly delayed exchanges move neither the offset nor the drift" {
  clock = TrueClock { offset: -second, drift_ppb: 40_000 }
  var exchanges = clock.each_minute(0, 21)
  (outbound, back) = each((9 * second, 10 * millisecond), (10 * millisecond, 9 * second))
  for at in [0, 7, 19, 20] {
    exchanges[at] = clock.exchange(start + at * minute, outbound, back)
  }

  result = fitted(exchanges)
  expect result.offset.value == -952_000
  expect result.drift?.value == 40_000
}

test "exchanges at different moments have a drift, even if they share a midpoint" {
  outer = TrueClock {}.exchange(start, 0, 0, hold: 10 * second)
  inner = TrueClock {}.exchange(start + 4 * second, 0, 0, hold: 2 * second)
  result = fitted([outer, inner])

  // Both requests come before both replies, which rules out a gain but not a loss.
  expect result.drift == Estimate { value: -250_000, uncertainty: 250_000 }
  expect result.at == start + 10 * second
  expect fitted([outer, outer]).drift is none
}

test "a fit is flagged if it reaches the drift limit, and not if it's a nanosecond short" {
  // A minute at 500 ppm is 30 ms, and the delays hide 20 ms of that.
  sign = each(-1, 1)
  before = TrueClock {}.each_minute(0, 1)
  least = sign * 10 * millisecond
  expect fitted(before + TrueClock { offset: least }.each_minute(1, 2)).may_be_over_limit
  expect not fitted(before + TrueClock { offset: least - sign }.each_minute(1, 2)).may_be_over_limit
}

test "a step isn't fitted" {
  stepped = TrueClock {}.each_minute(0, 5) + TrueClock { offset: second }.each_minute(5, 10)
  expect fit(stepped, exact) is none
}

test "the truth is within the uncertainty, whatever the network does" (
  offset: OffsetSeconds,
  drift_ppb: DriftPpb,
  more: u8,
  seed: Int,
) {
  clock = TrueClock { offset: offset * second, drift_ppb }
  exchanges = clock.over_bad_network(1 + Int(more), seed)
  result = fitted(exchanges, simulated.limits)
  error = (result.offset.value * microsecond - clock.offset_at(result.at)).abs()
  expect error <= result.offset.uncertainty * microsecond
  expect exchanges.any(one => one.round_trip() <= 2 * result.offset.uncertainty * microsecond)
  if result.drift is some(drift) { expect (drift.value - drift_ppb).abs() <= drift.uncertainty }
}

test "a wandering clock is within the uncertainty, with its drift at every moment" (
  central_ppb: DriftPpb,
  wander_ppb: WanderPpb,
  more: u8,
  seed: Int,
) {
  clock = simulated.wandering(central_ppb, wander_ppb, seed)
  exchanges = clock.over_bad_network(1 + Int(more), seed)
  result = fitted(exchanges, simulated.limits_with(wander_ppb))
  error = (result.offset.value * microsecond - clock.offset_at(result.at)).abs()
  expect error <= result.offset.uncertainty * microsecond
  expect exchanges.any(one => one.round_trip() <= 2 * result.offset.uncertainty * microsecond)
  drift = result.drift else return
  for truth in clock.drifts_ppb(exchanges[0].reference_receive, result.at) {
    expect (drift.value - truth).abs() <= drift.uncertainty
    if truth.abs() == 500_000 { expect result.may_be_over_limit }
  }
}

test "with wander, the offset follows a bend, and the drift's uncertainty reaches both sides" {
  // The clock gains 6 ppm for 100 minutes, and then loses as fast. The network takes no time.
  clock = TrueClock {
    drift_ppb: 6000,
    bends: [Bend { at: start + 100 * minute, drift_ppb: -6000 }],
  }

  exchanges = List.filled_by(151, at => clock.exchange(start + at * minute, 0, 0))
  result = fitted(exchanges, Limits { ..exact, wander: 6 * ppm })
  expect result.offset == Estimate { value: 18_000, uncertainty: 0 }
  expect result.drift == Estimate { value: 0, uncertainty: 6000 }
}

test "a fit uses the leeway only if it needs it" {
  // The network takes no time, and the drift goes from 0 or 1/3 ppm to 4 ppm more.
  (gain, leeway) = each((0, 0), (20_000, 1))
  offsets = [0, gain, 2 * gain + 240_000]
  exchanges =
    List.filled_by(3, at => TrueClock { offset: offsets[at] }.exchange(start + at * minute, 0, 0))
  result = fitted(exchanges, exact.with_wander(2 * ppm))
  expect result.basis.limits.leeway == leeway and result.drift?.uncertainty == 2000 + leeway
}

test "with wander, a fit is flagged if the drift could reach the limit for a moment" {
  // The central drift can be 250 ppm from the average, and the drift as far from that.
  exchanges = List.filled_by(2, at => TrueClock {}.exchange(start + at * minute, 0, 0))
  expect fitted(exchanges, Limits { ..exact, wander: 250 * ppm }).may_be_over_limit
  expect not fitted(exchanges, Limits { ..exact, wander: 250 * ppm - 1 }).may_be_over_limit
}

test "any timestamps are fitted exactly when an allowed clock explains them" (
  exchanges: List<Exchange>,
  limits: Limits,
) {
  if exchanges.is_empty() { return }
  in_order = exchanges.sorted_by(exchange => exchange.reference_receive)
  expect (fit(in_order, limits) is not none) == envelope.is_explained(in_order, limits)
}

test "one delayed exchange after a week's silence moves neither the offset nor the drift" {
  clock = TrueClock { drift_ppb: 20_000 }
  late = clock.exchange(start + 10_000 * minute, second, 10 * millisecond)
  result = fitted(clock.each_minute(0, 100) + [late])
  expect (result.offset.value, result.drift?.value else 0) == (12_000_000, 20_000)
}

fn offset_at(time: Int, exchanges: [Exchange], limits: Limits = exact) -> Estimate {
  fitted(exchanges, limits).basis.offset_at(time, exchanges)
}

test "one exchange gives the offset at any time, less surely by the drift limit" {
  // A minute at 500 ppm is 30 ms.
  exchanges = TrueClock { offset: second }.each_minute(0, 1)
  expect offset_at(start + each(-1, 1) * minute, exchanges)
    == Estimate { value: 1_000_000, uncertainty: 40_000 }
}

test "between exchanges, the offset follows a bend, and is least sure far from them" {
  // The clock gains 6 ppm for 100 minutes, and then loses as fast. The network takes no time.
  clock = TrueClock {
    drift_ppb: 6000,
    bends: [Bend { at: start + 100 * minute, drift_ppb: -6000 }],
  }

  exchanges = [0, 50, 150, 200].map(at => clock.exchange(start + at * minute, 0, 0))
  limits = Limits { ..exact, wander: 6 * ppm }
  expect offset_at(start + 25 * minute, exchanges, limits)
    == Estimate { value: 9000, uncertainty: 0 }

  // From 50 to 150, it could as well have lost first.
  expect offset_at(start + 100 * minute, exchanges, limits)
    == Estimate { value: 18_000, uncertainty: 18_000 }
}

test "at no time is the offset surer than half the fastest round trip" {
  clock = TrueClock {}
  exchanges = [clock.exchange(start, 0, second), clock.exchange(start + 2, second, 0)]
  expect offset_at(start + 1, exchanges) == Estimate { value: 0, uncertainty: 500_000 }
}

test "the truth is within the uncertainty before, among and after the exchanges" (
  central_ppb: DriftPpb,
  wander_ppb: WanderPpb,
  more: u8,
  seed: Int,
) {
  wander = each(0, wander_ppb)
  clock = simulated.wandering(central_ppb, wander, seed)
  exchanges = clock.over_bad_network(1 + Int(more), seed)
  result = fitted(exchanges, simulated.limits_with(wander))
  expect result.basis.offset_at(result.at, exchanges) == result.offset

  // The simulated clock drops fractions of a nanosecond, which can't take it past a microsecond.
  for tenths in -5..=15 {
    time = start + (result.at - start) / 10 * tenths
    offset = result.basis.offset_at(time, exchanges)
    error = (offset.value * microsecond - clock.offset_at(time)).abs()
    expect error <= offset.uncertainty * microsecond
    expect exchanges.any(one => one.round_trip() <= 2 * offset.uncertainty * microsecond)
  }
}
