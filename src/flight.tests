import ./envelope { ppm }
import ./seconds { second }
import ./simulated { TrueClock, millisecond, start }

test "an exchange was under way for at most a round trip on each side, plus rounding" {
  one = TrueClock { offset: second }.exchange(start, 5 * millisecond, 15 * millisecond, hold: 7)
  limits = Limits { max_drift: 0, tolerance: millisecond }
  expect earliest(one.device_send, one, limits) == start - 22 * millisecond
  expect latest(one.device_receive, one, limits) == start + 7 + 22 * millisecond
}

test "a reading that's far from the known exchange allows for drift" {
  known = TrueClock {}.exchange(start, 0, 0)
  limits = Limits { max_drift: 250_000 * ppm, tolerance: 0 }
  (before, after) = (start - 15 * second, start + 15 * second)
  expect earliest(after, known, limits) == start + 12 * second
  expect latest(after, known, limits) == start + 20 * second
  expect earliest(before, known, limits) == start - 20 * second
  expect latest(before, known, limits) == start - 12 * second
}

test "the largest drift limit still bounds a flight" {
  one = TrueClock {}.exchange(start, second, 0)
  expect earliest(one.device_send, one, Limits { max_drift: scale, tolerance: 0 })
    == start - 2 * second
}
