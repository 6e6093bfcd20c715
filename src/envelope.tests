import random
import ./seconds { second }
import ./simulated {
  DriftPpb, OffsetSeconds, TrueClock, WanderPpb, exact, millisecond, minute, start,
}

test "20 ms of play over 100 minutes leaves 3.33 ppm either way" {
  exchanges = TrueClock {}.each_minute(0, 101)
  expect central_drifts(exchanges, exact)
    == Drifts { slowest: -10 * ppm / 3, fastest: 10 * ppm / 3 }
}

test "a jump is only a step if neither drift nor delay can explain it" {
  // A minute at 500 ppm is 30 ms, and the delays hide 20 ms more.
  sign = each(-1, 1)
  before = TrueClock {}.each_minute(0, 1)
  most = sign * 50 * millisecond
  expect is_explained(before + TrueClock { offset: most }.each_minute(1, 2), exact)
  expect not is_explained(before + TrueClock { offset: most + sign }.each_minute(1, 2), exact)
}

test "no network makes a steady clock look unsteady" (
  offset: OffsetSeconds,
  drift_ppb: DriftPpb,
  count: u8,
  seed: Int,
) {
  exchanges = TrueClock { offset: offset * second, drift_ppb }.over_bad_network(count, seed)
  expect is_explained(exchanges, simulated.limits)
}

test "with wander, a change in drift is only a step if it's over twice the wander" {
  // The clock is right twice, 1000 minutes apart. Then 10 ppm more for as long is 600 ms.
  limits = Limits { ..exact, wander: 5 * ppm }
  sign = each(-1, 1)
  before = List.filled_by(2, at => TrueClock {}.exchange(start + 1000 * at * minute, 0, 0))
  for (more, is_allowed) in [(0, true), (1, false)] {
    clock = TrueClock { offset: sign * (600 * millisecond + more) }
    exchanges = before + [clock.exchange(start + 2000 * minute, 0, 0)]
    expect is_explained(exchanges, limits) == is_allowed
  }
}

// The slow way: every request and every reply together limit the slope between them, and so the
// central drift.
fn drifts_by_pairs(exchanges: [Exchange], limits: Limits) -> (i128, i128)? {
  (limit, wander) = (i128(limits.max_drift), i128(limits.wander))
  var low = -limit, high = limit
  for request in exchanges {
    for reply in exchanges {
      run = i128(reply.reference_send) - request.reference_receive
      rise = i128(reply.device_receive) - request.device_send - run + 2 * i128(limits.tolerance)
      if rise * scale < -limit * run.abs() { return none }
      if run > 0 { high = min(high, (rise * scale).floor_div(run) + wander) }
      if run < 0 {
        low = max(low, -(rise * scale).floor_div(-run) - wander - limits.leeway)
      }
    }
  }

  if low <= high { (low, high) } else { none }
}

fn expect_same_as_pairs(exchanges: [Exchange], limits: Limits) {
  found = central_drifts(exchanges, limits)
  expect found.map(drifts => (i128(drifts.slowest), i128(drifts.fastest)))
    == drifts_by_pairs(exchanges, limits)
  expect is_explained(exchanges, limits) == (found is not none)
}

test "the central drifts match trying every pair, on any timestamps" (
  exchanges: List<Exchange>,
  limits: Limits,
) {
  expect_same_as_pairs(exchanges, limits)
}

test "the central drifts match trying every pair, on a clock that may step" (
  drift_ppb: DriftPpb,
  step: i16,
  wander_ppb: WanderPpb,
  seed: Int,
) {
  before = TrueClock { drift_ppb }.over_bad_network(15, seed)
  after = TrueClock { offset: step, drift_ppb }.over_bad_network(15, seed ^ 1)
  for wander in [0, wander_ppb] {
    expect_same_as_pairs(before + after, simulated.limits_with(wander))
  }
}

// Only the speed depends on this. Floats may mistake a pair for one that's a few parts tighter.
test "the search for an extreme drift starts within a millionth of a ppm of its answer" (
  central_ppb: DriftPpb,
  wander_ppb: WanderPpb,
  seed: Int,
) {
  requests = simulated.wandering(central_ppb, wander_ppb, seed).over_bad_network(40, seed)
  replies = requests.sorted_by(one => one.reference_send)
  extreme = each(Extreme.all)
  (earlier, later) = if extreme == :fastest { (requests, replies) } else { (replies, requests) }
  guess = first_bound(earlier, later, simulated.limits, extreme)
  expect extreme_drift(earlier, later, simulated.limits, extreme) is some(answer)
    and (guess - answer).abs() < ppm / 1_000_000
}

// `more` is any further wander.
fn expect_least_wander_is_exact(exchanges: [Exchange], limits: Limits, more: MaxDrift) {
  least = least_wander(exchanges, limits) else {
    expect not is_explained(exchanges, limits.with_wander(scale))
    return
  }

  expect least % ppb == 0
  for wander in [least, min(least + more, scale)] {
    expect is_explained(exchanges, limits.with_wander(wander))
  }

  if least > 0 {
    expect not is_explained(exchanges, limits.with_wander(least - ppb))
  }
}

test "the least wander is enough, as is any more, on any timestamps" (
  exchanges: List<Exchange>,
  limits: Limits,
  more: MaxDrift,
) {
  expect_least_wander_is_exact(exchanges, limits, more)
}

test "the least wander is enough for a clock that wanders, and is no more than the clock's own" (
  central_ppb: DriftPpb,
  wander_ppb: WanderPpb,
  more: MaxDrift,
  seed: Int,
) {
  exchanges = simulated.wandering(central_ppb, wander_ppb, seed).over_bad_network(40, seed)
  expect_least_wander_is_exact(exchanges, simulated.limits, more)
  expect least_wander(exchanges, simulated.limits) is some(least) and least <= wander_ppb * ppb
}

test "between two exchanges, the furthest clock may have neither extreme drift" {
  // Each trip takes 10 ms. A line that's 10 ms out at both ends is level, and any tilt brings its
  // middle nearer. As far again past the end, the most tilted lines are three times as far out.
  exchanges = TrueClock {}.each_minute(0, 2)
  centrals = central_drifts(exchanges, exact) else panic("a steady clock was refused")
  most = i128(10 * millisecond) * scale
  expect offsets_at(start + minute / 2, centrals, exchanges, exact)
    == Offsets { least: -most, most }

  // The drifts are whole parts, so they stop just short of 333 1/3 ppm.
  beyond = offsets_at(start + each(-1, 2) * minute, centrals, exchanges, exact)
  expect beyond.least == -beyond.most and 3 * most - 2 * minute < beyond.most <= 3 * most
}

// The slow way: every central drift, with every floor and ceiling carried to `time` at both of its
// extreme drifts.
fn offsets_by_trial(time: Int, centrals: Drifts, exchanges: [Exchange], limits: Limits) -> Offsets {
  var reach = Offsets { least: i128.max_value(), most: i128.min_value() }
  for central in centrals.slowest..=centrals.fastest {
    slow = i128(max(central - limits.wander, -limits.max_drift))
    fast = i128(min(central + limits.wander + limits.leeway, limits.max_drift))
    var least = i128.min_value(), most = i128.max_value()
    for one in exchanges {
      (t2, t3) = (i128(one.reference_receive), i128(one.reference_send))
      floor = (one.device_send - t2 - limits.tolerance) * scale
      ceiling = (one.device_receive - t3 + limits.tolerance) * scale
      least = max(least, floor + min(slow * (time - t2), fast * (time - t2)))
      most = min(most, ceiling + max(slow * (time - t3), fast * (time - t3)))
    }

    reach = Offsets { least: min(reach.least, least), most: max(reach.most, most) }
  }

  reach
}

test "the offsets at any time match trying every central drift, on any timestamps" (
  time: Int,
  slowest: Drift,
  more: u8,
  exchanges: List<Exchange>,
  limits: Limits,
) {
  if exchanges.is_empty() { return }
  centrals = Drifts { slowest, fastest: min(slowest + more, scale) }
  if max(slowest.abs(), centrals.fastest.abs()) > limits.max_drift { return }
  expect offsets_at(time, centrals, exchanges, limits)
    == offsets_by_trial(time, centrals, exchanges, limits)
}

test "the offsets match trying every central drift, where a few parts decide what's tightest" (
  max_drift: u8,
  wander: u8,
  seed: Int,
) {
  // Over decades, one part in 10^18 comes to a nanosecond or more.
  var rng = random.new(seed)
  limits = Limits { max_drift, tolerance: 0 }.with_wander(each(0, wander / 8))
  exchanges = List.filled_by(6, _ => {
    TrueClock {}.exchange(rng.below(4 * scale), rng.below(300), rng.below(300), rng.below(scale))
  })

  centrals = central_drifts(exchanges, limits) else panic("a steady clock was refused")
  for time in [rng.below(5 * scale), exchanges[0].reference_receive, exchanges[0].reference_send] {
    expect offsets_at(time, centrals, exchanges, limits)
      == offsets_by_trial(time, centrals, exchanges, limits)
  }
}
