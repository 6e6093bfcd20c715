// The times between which a run of exchanges was under way. A step that the run shows may have come
// while its first request or its last reply was traveling, so its t2 and t3 alone can miss it.
import ./envelope { Limits }
import ./exchange { Exchange }
import ./fit { microsecond }
import ./flight
import ./marks { Mark }
import ./seconds { second }
import ./setback { longest_hidden_trip }

// The whole exchange was inside the interval, unless the clock went back during it.
spec fn holds(interval: Mark, one: Exchange, limits: Limits) -> Bool {
  interval.from <= max(one.reference_receive - limits.tolerance, Int.min_value())
    and interval.to >= min(one.reference_send + limits.tolerance, Int.max_value())
    and flight.is_shown_after(one.device_send, interval.from - 1, one, limits)
    and flight.is_shown_before(one.device_receive, interval.to + 1, one, limits)
}

// Even if the clock went back, the request left inside the interval. Either that begins 5 s before
// the request arrived, or the exchange before it shows it.
spec fn holds_request(interval: Mark, log: [Exchange], at: Int, limits: Limits) -> Bool {
  one = log[at]
  interval.from <= max(one.reference_receive - limits.tolerance - 5 * second, Int.min_value())
    or (at > 0
      and log[at - 1].reference_send < one.reference_receive
      and one.device_send >= min(log[at - 1].device_send, log[at - 1].device_receive)
      and flight.is_shown_after(one.device_send, interval.from - 1, log[at - 1], limits))
}

spec fn holds_reply(interval: Mark, log: [Exchange], at: Int, limits: Limits) -> Bool {
  one = log[at]
  interval.to >= min(one.reference_send + limits.tolerance + 5 * second, Int.max_value())
    or (at + 1 < log.size
      and one.reference_send < log[at + 1].reference_receive
      and one.device_receive <= max(log[at + 1].device_send, log[at + 1].device_receive)
      and flight.is_shown_before(one.device_receive, interval.to + 1, log[at + 1], limits))
}

// No step came while both were under way, if each trip took at most 5 s.
spec fn ends_long_before(a: Exchange, b: Exchange, limits: Limits) -> Bool {
  a.reference_send + 2 * (limits.tolerance + 5 * second) < b.reference_receive
}

// If exchanges overlap, any in the run can hide a delay, and a neighbor may have been caught by the
// same step. So the interval reaches 5 s past this one, unless one that's far from the whole run
// shows that it needn't.
spec fn holds_hidden_trips(
  interval: Mark,
  one: Exchange,
  run: [Exchange],
  log: [Exchange],
  limits: Limits,
) -> Bool {
  margin = limits.tolerance + 5 * second
  (interval.from <= max(one.reference_receive - margin, Int.min_value()) or any earlier in log {
    (every other in run { ends_long_before(earlier, other, limits) })
      and setback.left_after(one, interval.from - 1, earlier, limits)
  })
    and (interval.to >= min(one.reference_send + margin, Int.max_value()) or any later in log {
      (every other in run { ends_long_before(other, later, limits) })
        and setback.returned_before(one, interval.to + 1, later, limits)
    })
}

pub spec fn holds_run(
  interval: Mark,
  log: [Exchange],
  first: Int,
  last: Int,
  limits: Limits,
) -> Bool {
  0 <= first <= last < log.size
    and (every at in first..last + 1 { holds(interval, log[at], limits) })
    and (every one in log[first..last + 1] {
      holds_hidden_trips(interval, one, log[first..last + 1], log, limits)
    })
    and holds_request(interval, log, first, limits)
    and holds_reply(interval, log, last, limits)
}

// Widens to whole microseconds, but no further than a steps file can say.
fn rounded_out(from: i128, to: i128) -> Mark {
  require from <= to
  claim result.from <= max(from, Int.min_value()) and result.to >= min(to, Int.max_value())

  (low, high) = (i128(Int.min_value()), i128(Int.max_value()))
  Mark {
    from: Int((from.floor_div(microsecond) * microsecond).clamp(low, high)),
    to: Int((-(-to).floor_div(microsecond) * microsecond).clamp(low, high)),
  }
}

// Exchanges that tie on the reference's clock may be in the wrong order, so neither is a witness.
fn precedes(a: Exchange, b: Exchange) -> Bool { a.reference_send < b.reference_receive }

// The interval of the exchanges from position `first` to `last`, inclusive.
pub fn of_run(log: [Exchange], first: Size, last: Size, limits: Limits) -> Mark {
  require first <= last < log.size
  claim holds_run(result, log, first, last, limits)

  margin = i128(limits.tolerance)
  sent = if first > 0 and precedes(log[first - 1], log[first]) {
    setback.earliest_send(log[first], log[first - 1], limits)
  } else {
    none
  }

  received = if last + 1 < log.size and precedes(log[last], log[last + 1]) {
    setback.latest_receipt(log[last], log[last + 1], limits)
  } else {
    none
  }

  var from = sent else (log[first].reference_receive - margin - longest_hidden_trip)
  var to = received else (log[last].reference_send + margin + longest_hidden_trip)
  for one in log[first..last + 1] {
    from =
      min(from, min(one.reference_receive - margin, flight.earliest(one.device_send, one, limits)))
    to = max(to, max(one.reference_send + margin, flight.latest(one.device_receive, one, limits)))
  }

  rounded_out(from, to)
}
