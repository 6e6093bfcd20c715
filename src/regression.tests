import random
import ./seconds { second }
import ./simulated { DriftPpb, TrueClock, millisecond, minute, start }

fn drift_ppb_of(exchanges: [Exchange]) -> Int? {
  ((try drift(exchanges, 0)) * 1e9).round().to_int()
}

test "one moment has no drift" {
  once = TrueClock {}.each_minute(0, 1)
  expect drift(once, 0) is none
  expect drift(once + once, 0) is none
}

test "badly delayed exchanges don't move the drift, wherever they are" (
  drift_ppb: DriftPpb,
  delays: List<(u8, Bool)>,
) {
  clock = TrueClock { offset: 3 * second, drift_ppb }
  count = each(4, 10, 200)
  var exchanges = clock.each_minute(0, count)
  for (position, is_outbound) in delays.first_items(count / 2) {
    at = Int(position) % count
    (outbound, back) = if is_outbound { (5 * second, 0) } else { (0, 5 * second) }
    exchanges[at] = clock.exchange(start + at * minute, outbound, back)
  }

  expect drift_ppb_of(exchanges) == drift_ppb
}

// From a millisecond to about 17 minutes, with each doubling as likely.
fn any_delay(edit rng: random.Rng) -> Int { millisecond << rng.below(21) }

test "delayed exchanges across a silence don't move the drift, however slow the usual trip is" (
  drift_ppb: DriftPpb,
  seed: Int,
) {
  var rng = random.new(seed)
  clock = TrueClock { offset: 3 * second, drift_ppb }
  usual = any_delay(edit rng) / 1000
  var exchanges =
    List.filled_by(each(4, 10, 200), at => clock.exchange(start + at * minute, usual, usual))
  for _ in 0..=rng.below(3) {
    time = start + (1 - 2 * rng.below(2)) * any_delay(edit rng) * 1000
    extra = usual + any_delay(edit rng)
    (outbound, back) = if rng.below(2) == 0 { (extra, 0) } else { (0, extra) }
    exchanges.push(clock.exchange(time, usual + outbound, usual + back))
  }

  expect drift_ppb_of(exchanges.sorted_by(one => one.reference_receive)) == drift_ppb
}

test "a network that's congested for most of the log doesn't move the drift" {
  clock = TrueClock { drift_ppb: 20_000 }
  congested = List.filled_by(700, at => {
    clock.exchange(start + (300 + at) * minute, second + at * millisecond, 10 * millisecond)
  })

  expect drift_ppb_of(clock.each_minute(0, 300) + congested) == 20_000
}

test "a lone exchange long after a noisy burst sets the drift" {
  clock = TrueClock { drift_ppb: 20_000 }
  burst = List.filled_by(500, at => {
    clock.exchange(start + at * millisecond, 9 * millisecond + at * 1000, 9 * millisecond)
  })

  expect drift_ppb_of(burst + clock.each_minute(100_000, 100_001)) == 20_000
}

test "one delayed exchange long after the rest doesn't set the drift" {
  clock = TrueClock { drift_ppb: 20_000 }
  late = clock.exchange(start + 10_000 * minute, 2 * minute, 0)
  expect drift_ppb_of(clock.each_minute(0, 100) + [late]) == 20_000
}

test "delays that are spread through a long log don't move the drift" {
  clock = TrueClock { drift_ppb: 20_000 }
  exchanges = List.filled_by(640, at => {
    delay = if at % 10 == 5 { second + at * millisecond } else { 0 }
    clock.exchange(start + at * minute, 10 * millisecond + delay, 10 * millisecond)
  })

  expect drift_ppb_of(exchanges) == 20_000
}

test "two exchanges that rounding makes look instant don't set the drift" {
  instant = TrueClock {}.exchange(start + 20 * minute, 0, 0)
  rounded = TrueClock { offset: millisecond }.exchange(start + 20 * minute + second, 0, 0)
  expect drift(TrueClock {}.each_minute(0, 20) + [instant, rounded], 2 * millisecond) == 0.0
}
