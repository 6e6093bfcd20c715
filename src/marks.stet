// Splits a device's exchanges at the steps that the user marked.
import ./envelope { Limits }
import ./exchange { Exchange }
import ./flight

// The clock stepped at some time in this interval, by the reference's clock.
pub data Mark { from: Int, to: Int } where from <= to

pub data Split {
  stretches: List<List<Exchange>>,
  left_out: Int,  // how many exchanges may have been under way during a step
}

// The reference replied before the mark, however its timestamp was rounded. The reply also arrived
// before it, unless the clock went back during the exchange.
spec fn is_before(exchange: Exchange, mark: Mark, limits: Limits) -> Bool {
  exchange.reference_send + limits.tolerance < mark.from
    and flight.is_shown_before(exchange.device_receive, mark.from, exchange, limits)
}

spec fn is_after(exchange: Exchange, mark: Mark, limits: Limits) -> Bool {
  exchange.reference_receive - limits.tolerance > mark.to
    and flight.is_shown_after(exchange.device_send, mark.to, exchange, limits)
}

pub spec fn on_one_side(exchanges: [Exchange], mark: Mark, limits: Limits) -> Bool {
  (every exchange in exchanges { is_before(exchange, mark, limits) })
    or (every exchange in exchanges { is_after(exchange, mark, limits) })
}

// The exchange is after the first `count` marks, and before the rest.
spec fn has_passed(exchange: Exchange, marks: [Mark], count: Int, limits: Limits) -> Bool {
  every at, mark in marks {
    if at < count { is_after(exchange, mark, limits) } else { is_before(exchange, mark, limits) }
  }
}

fn median_round_trip(exchanges: [Exchange]) -> i128 {
  require not exchanges.is_empty()

  exchanges.map(exchange => exchange.round_trip().abs()).sorted()[(exchanges.size - 1) / 2]
}

// The device sent before the reference's first timestamp and received after its second, by up to
// a round trip. A step in mid-flight distorts the measured round trip, so the usual one counts too.
fn time_in_flight(exchange: Exchange, usual_round_trip: i128, limits: Limits) -> (i128, i128) {
  reach = max(exchange.round_trip().abs(), usual_round_trip) + limits.tolerance
  sent = flight.earliest(exchange.device_send, exchange, limits)
  received = flight.latest(exchange.device_receive, exchange, limits)
  (min(sent, exchange.reference_receive - reach), max(received, exchange.reference_send + reach))
}

// For each mark, the latest end of it and those before it.
fn latest_ends(marks: [Mark]) -> List<Int> {
  claim result.size == marks.size
  claim every at in 0..marks.size {
    every earlier in 0..at + 1 { marks[earlier].to <= result[at] }
  }

  var ends = List<Int>(), latest = Int.min_value()
  for mark in marks {
    latest = max(latest, mark.to)
    ends.push(latest)
  }

  ends
}

// Marks may overlap, and be in any order. The exchanges keep theirs.
pub fn split(exchanges: [Exchange], marks: [Mark], limits: Limits) -> Split {
  require not exchanges.is_empty()
  claim every stretch in result.stretches {
    every mark in marks { on_one_side(stretch, mark, limits) }
  }

  in_order = marks.sorted_by(mark => mark.from)
  ends = latest_ends(in_order)
  usual_round_trip = median_round_trip(exchanges)
  var by_marks_passed = Map<Int, List<Exchange>>(), left_out = 0
  for exchange in exchanges {
    invariant every passed, stretch in by_marks_passed {
      every member in stretch { has_passed(member, in_order, passed, limits) }
    }

    (sent, received) = time_in_flight(exchange, usual_round_trip, limits)
    begun = in_order.partition_point(mark => mark.from <= received)
    if begun > 0 and ends[begun - 1] >= sent {
      left_out += 1
    } else {
      by_marks_passed.get_or_insert(begun, []).push(exchange)
    }
  }

  Split { stretches: by_marks_passed.values(), left_out }
}
