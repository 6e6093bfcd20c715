// The times between which a run of exchanges was under way. A step that the run shows may have come
// while its first request or its last reply was traveling, so its t2 and t3 alone can miss it.
import ./division { ceil_div }
import ./envelope { Limits, DeviceClock, is_explained }
import ./exchange { Exchange }
import ./fit { microsecond }
import ./flight
import ./seconds { second }
import ./setback { are_far_apart, longest_hidden_trip }

// Both ends are included, and are in the reference's time.
pub data Interval { from: Int, to: Int } where from <= to

// The whole exchange was inside the interval, unless the clock went back during it.
spec fn holds(interval: Interval, one: Exchange, limits: Limits) -> Bool {
  interval.from <= max(one.reference_receive - limits.tolerance, Int.min_value())
    and interval.to >= min(one.reference_send + limits.tolerance, Int.max_value())
    and flight.is_shown_after(one.device_send, interval.from - 1, one, limits)
    and flight.is_shown_before(one.device_receive, interval.to + 1, one, limits)
}

// Whatever allowed clock the run rules out, an exchange that's inside the interval rules it out. So
// if the run shows a step, the interval holds one.
spec fn holds_evidence(interval: Interval, run: [Exchange], limits: Limits) -> Bool {
  every clock: DeviceClock {
    if clock.is_allowed(limits) and not clock.explains(run, limits) {
      any one in run {
        holds(interval, one, limits) and not clock.allows(one, limits.tolerance)
      }
    }
  }
}

// Even if the clock went back, the request left inside the interval. Either that begins 5 s before
// the request arrived, or the exchange before it shows it.
spec fn holds_request(interval: Interval, log: [Exchange], at: Int, limits: Limits) -> Bool {
  one = log[at]
  interval.from <= max(one.reference_receive - limits.tolerance - 5 * second, Int.min_value())
    or (at > 0
      and log[at - 1].reference_send < one.reference_receive
      and one.device_send >= min(log[at - 1].device_send, log[at - 1].device_receive)
      and flight.is_shown_after(one.device_send, interval.from - 1, log[at - 1], limits))
}

spec fn holds_reply(interval: Interval, log: [Exchange], at: Int, limits: Limits) -> Bool {
  one = log[at]
  interval.to >= min(one.reference_send + limits.tolerance + 5 * second, Int.max_value())
    or (at + 1 < log.size
      and one.reference_send < log[at + 1].reference_receive
      and one.device_receive <= max(log[at + 1].device_send, log[at + 1].device_receive)
      and flight.is_shown_before(one.device_receive, interval.to + 1, log[at + 1], limits))
}

// The two weren't under way together, if each trip took at most 5 s.
spec fn ends_long_before(a: Exchange, b: Exchange, limits: Limits) -> Bool {
  a.reference_send + 2 * (limits.tolerance + 5 * second) < b.reference_receive
}

// If exchanges overlap, any in the run can hide a delay, and a neighbor may have been caught by the
// same step. So the interval reaches 5 s past this one, unless one that's far from the whole run
// shows that it needn't.
spec fn holds_hidden_trips(
  interval: Interval,
  one: Exchange,
  run: [Exchange],
  log: [Exchange],
  limits: Limits,
) -> Bool {
  margin = limits.tolerance + 5 * second
  (interval.from <= max(one.reference_receive - margin, Int.min_value()) or any earlier in log {
    (every other in run { ends_long_before(earlier, other, limits) })
      and setback.left_after(one, interval.from - 1, earlier, limits)
  })
    and (interval.to >= min(one.reference_send + margin, Int.max_value()) or any later in log {
      (every other in run { ends_long_before(other, later, limits) })
        and setback.returned_before(one, interval.to + 1, later, limits)
    })
}

pub spec fn holds_run(
  interval: Interval,
  log: [Exchange],
  first: Int,
  last: Int,
  limits: Limits,
) -> Bool {
  0 <= first <= last < log.size
    and holds_evidence(interval, log[first..last + 1], limits)
    and (every one in log[first..last + 1] {
      holds_hidden_trips(interval, one, log[first..last + 1], log, limits)
    })
    and holds_request(interval, log, first, limits)
    and holds_reply(interval, log, last, limits)
}

// Widens to whole microseconds, but no further than a steps file can say.
fn rounded_out(from: i128, to: i128) -> Interval {
  require from <= to
  claim result.from <= max(from, Int.min_value()) and result.to >= min(to, Int.max_value())

  (low, high) = (i128(Int.min_value()), i128(Int.max_value()))
  Interval {
    from: Int((from.floor_div(microsecond) * microsecond).clamp(low, high)),
    to: Int((ceil_div(to, microsecond) * microsecond).clamp(low, high)),
  }
}

// Exchanges that tie on the reference's clock may be in the wrong order, so neither is a witness.
fn precedes(a: Exchange, b: Exchange) -> Bool { a.reference_send < b.reference_receive }

// The nearest exchange that was over before any request of the run can have left.
fn witness_before(run: [Exchange], log: [Exchange], limits: Limits) -> Exchange? {
  require not run.is_empty()
  claim if result is some(earlier) {
    log.has(earlier) and every other in run { ends_long_before(earlier, other, limits) }
  }

  start = run.map(one => one.reference_receive).min() else panic("the run isn't empty")
  sent = i128(start) - limits.tolerance - longest_hidden_trip
  nearby = log.partition_point(one => one.reference_receive < sent - longest_hidden_trip)
  log[..nearby].last_where(one => are_far_apart(one.reference_send, sent, limits))
}

// The nearest that began after all of the run's replies must have arrived.
fn witness_after(run: [Exchange], log: [Exchange], limits: Limits) -> Exchange? {
  require not run.is_empty()
  claim if result is some(later) {
    log.has(later) and every other in run { ends_long_before(other, later, limits) }
  }

  received = i128(exchange.last_reply(run)) + limits.tolerance + longest_hidden_trip
  distant = log.partition_point(one => one.reference_receive < received + longest_hidden_trip)
  log[distant..].first_where(one => are_far_apart(received, one.reference_receive, limits))
}

// The earliest that a request can have left, if a step back hid its trip.
fn hidden_send(one: Exchange, witness: Exchange?, limits: Limits) -> i128 {
  longest = i128(one.reference_receive) - limits.tolerance - longest_hidden_trip
  earlier = witness else return longest
  max(longest, setback.earliest_send(one, earlier, limits) else i128(one.reference_receive))
}

fn hidden_receipt(one: Exchange, witness: Exchange?, limits: Limits) -> i128 {
  longest = i128(one.reference_send) + limits.tolerance + longest_hidden_trip
  later = witness else return longest
  min(longest, setback.latest_receipt(one, later, limits) else i128(one.reference_send))
}

// When the run was under way, if a step back hid up to 5 s of any of its trips.
fn of_hidden_trips(run: [Exchange], log: [Exchange], limits: Limits) -> Interval {
  require not run.is_empty()
  claim every one in run { holds_hidden_trips(result, one, run, log, limits) }

  (earlier, later) = (witness_before(run, log, limits), witness_after(run, log, limits))
  var from = i128(run[0].reference_receive), to = i128(run[0].reference_send)
  for at, one in run {
    invariant every done in run[..at] {
      from <= hidden_send(done, earlier, limits) and to >= hidden_receipt(done, later, limits)
    }

    from = min(from, hidden_send(one, earlier, limits))
    to = max(to, hidden_receipt(one, later, limits))
  }

  rounded_out(from, to)
}

// The earliest that a request can have left, by the exchange before it. If the two overlap, that
// one may have been caught by the same step, so it isn't trusted to show a trip of over 5 s.
fn send_by_neighbor(log: [Exchange], at: Size, limits: Limits) -> i128 {
  require at < log.size

  one = log[at]
  longest = hidden_send(one, none, limits)
  if at == 0 or not precedes(log[at - 1], one) { return longest }
  sent = setback.earliest_send(one, log[at - 1], limits) else return longest
  if one.device_send < log[at - 1].device_receive { max(sent, longest) } else { sent }
}

fn receipt_by_neighbor(log: [Exchange], at: Size, limits: Limits) -> i128 {
  require at < log.size

  one = log[at]
  longest = hidden_receipt(one, none, limits)
  if at + 1 == log.size or not precedes(one, log[at + 1]) { return longest }
  received = setback.latest_receipt(one, log[at + 1], limits) else return longest
  if log[at + 1].device_send < one.device_receive { min(received, longest) } else { received }
}

// When the run began and ended, by the neighbor at each end.
fn of_ends(log: [Exchange], first: Size, last: Size, limits: Limits) -> Interval {
  require first <= last < log.size
  claim holds_request(result, log, first, limits) and holds_reply(result, log, last, limits)

  rounded_out(
    min(send_by_neighbor(log, first, limits), log[first].reference_receive),
    max(receipt_by_neighbor(log, last, limits), log[first].reference_send),
  )
}

// When the exchanges were under way, by their own timestamps.
fn of_flights(exchanges: [Exchange], limits: Limits) -> Interval {
  require not exchanges.is_empty()
  claim every one in exchanges { holds(result, one, limits) }

  margin = i128(limits.tolerance)
  var from = i128(exchanges[0].reference_receive), to = i128(exchanges[0].reference_send)
  for one in exchanges {
    from =
      min(from, min(one.reference_receive - margin, flight.earliest(one.device_send, one, limits)))
    to = max(to, max(one.reference_send + margin, flight.latest(one.device_receive, one, limits)))
  }

  rounded_out(from, to)
}

fn is_inside(interval: Interval, one: Exchange, limits: Limits) -> Bool {
  claim if result { holds(interval, one, limits) }

  own = of_flights([one], limits)
  interval.from <= own.from and own.to <= interval.to
}

fn covering(a: Interval, b: Interval) -> Interval {
  Interval { from: min(a.from, b.from), to: max(a.to, b.to) }
}

// The interval of a step that the exchanges from position `first` to `last`, inclusive, show.
pub fn of_run(log: [Exchange], first: Size, last: Size, limits: Limits) -> Interval {
  require first <= last < log.size
  claim holds_run(result, log, first, last, limits)

  run = log[first..last + 1]
  hidden = covering(of_ends(log, first, last, limits), of_hidden_trips(run, log, limits))
  narrow = covering(hidden, of_flights([log[first], log[last]], limits))

  // A jump forward during an exchange looks like a trip as long as the jump. So the exchanges in
  // the middle only widen the interval if the step doesn't show without them.
  if not is_explained(run.filter(one => is_inside(narrow, one, limits)), limits) { return narrow }
  covering(hidden, of_flights(run, limits))
}
