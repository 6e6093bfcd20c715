import ./envelope { ppm }
import ./seconds { second }
import ./simulated { DriftPpb, TrueClock, WanderPpb, limits, millisecond, minute, start }

// A clock that's `offset` ahead in the minutes from `from` up to `until`.
fn ahead(offset: Int, from: Int, until: Int) -> List<Exchange> {
  TrueClock { offset }.each_minute(from, until)
}

fn between(first: Size, last: Size) -> Suspect { Suspect { first, likely_first: first, last } }

test "a large step is placed between two neighbors" {
  at = each(1..10)
  exchanges = ahead(0, 0, at) + ahead(each(second, -second), at, 10)
  expect find_suspects(exchanges, limits) == [between(at - 1, at)]
}

test "each of several steps is named" {
  exchanges = ahead(0, 0, 5) + ahead(second, 5, 12) + ahead(0, 12, 20)
  expect find_suspects(exchanges, limits) == [between(4, 5), between(11, 12)]
}

test "steps with no exchange between their intervals are one suspect" {
  exchanges = ahead(0, 0, 5) + ahead(second, 5, 7) + ahead(0, 7, 12)
  expect find_suspects(exchanges, limits) == [between(4, 7)]
}

test "a small step takes more exchanges to show, and is still placed" {
  exchanges = ahead(0, 0, 50) + ahead(26 * millisecond, 50, 100)
  expect find_suspects(exchanges, limits) == [Suspect { first: 45, likely_first: 49, last: 50 }]
}

test "a step back during an exchange is placed in it" {
  var exchanges = ahead(0, 0, 4) + ahead(-second, 4, 8)
  exchanges[3].device_receive -= second
  expect find_suspects(exchanges, limits) == [between(3, 3)]
}

test "a slow exchange beside a step widens the interval" {
  slow = TrueClock { offset: second }.exchange(start + 4 * minute, 5 * second, 5 * second)
  exchanges = ahead(0, 0, 4) + [slow] + ahead(second, 5, 9)
  expect find_suspects(exchanges, limits) == [between(3, 5)]
}

test "a clock that drifts past the limit is one suspect, until the limit is raised" {
  exchanges = TrueClock { drift_ppb: 2_000_000 }.each_minute(0, 30)
  expect find_suspects(exchanges, limits) == [between(0, 29)]
  expect find_suspects(exchanges, Limits { ..limits, max_drift: 2000 * ppm }) == []
}

test "a slow network is never called a step" (drift_ppb: DriftPpb, count: u8, seed: Int) {
  expect find_suspects(TrueClock { drift_ppb }.over_bad_network(count, seed), limits) == []
}

test "a drift that wanders as far as it may is never called a step" (
  central_ppb: DriftPpb,
  wander_ppb: WanderPpb,
  count: u8,
  seed: Int,
) {
  exchanges = simulated.wandering(central_ppb, wander_ppb, seed).over_bad_network(count, seed)
  expect find_suspects(exchanges, simulated.limits_with(wander_ppb)) == []
}

test "a single step that shows is inside the likely interval" (
  drift_ppb: DriftPpb,
  step: i32,
  position: u8,
  seed: Int,
) {
  at = 1 + Int(position) % 39
  before = TrueClock { drift_ppb }.over_bad_network(40, seed)
  after = TrueClock { offset: step, drift_ppb }.over_bad_network(40, seed)
  exchanges = before[..at] + after[at..]
  suspects = find_suspects(exchanges, limits)
  expect suspects.size == if is_explained(exchanges, limits) { 0 } else { 1 }
  for suspect in suspects {
    expect suspect.first <= suspect.likely_first < at <= suspect.last
  }
}

test "on any timestamps, suspects are unsteady and what's between them is steady" (
  exchanges: List<Exchange>,
  any_limits: Limits,
) {
  var from = 0
  for suspect in find_suspects(exchanges, any_limits) {
    expect suspect.first <= suspect.likely_first <= suspect.last
    expect is_explained(exchanges[from..suspect.first], any_limits)
    expect not is_explained(exchanges[suspect.first..suspect.last + 1], any_limits)
    from = suspect.last + 1
  }

  expect is_explained(exchanges[from..], any_limits)
}
