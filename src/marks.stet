// Splits a device's exchanges at the steps that the user marked.
import ./exchange { Exchange }

// The clock stepped at some time in this interval, by the reference's clock.
pub data Mark { from: Int, to: Int } where from <= to

pub data Split {
  stretches: List<List<Exchange>>,
  left_out: Int,  // how many exchanges may have been under way during a step
}

fn median_round_trip(exchanges: [Exchange]) -> i128 {
  require not exchanges.is_empty()

  exchanges.map(exchange => exchange.round_trip().abs()).sorted()[(exchanges.size - 1) / 2]
}

// The device sent before the reference's first timestamp and received after its second, by up to
// a round trip. A step in mid-flight distorts the measured round trip, so the usual one counts too.
fn time_in_flight(exchange: Exchange, usual_round_trip: i128) -> (i128, i128) {
  reach = max(exchange.round_trip().abs(), usual_round_trip)
  (exchange.reference_receive - reach, exchange.reference_send + reach)
}

// For each mark, the latest end of it and those before it.
fn latest_ends(marks: [Mark]) -> List<Int> {
  var ends = List<Int>(), latest = Int.min_value()
  for mark in marks {
    latest = max(latest, mark.to)
    ends.push(latest)
  }

  ends
}

// Marks may overlap, and be in any order. The exchanges keep theirs.
pub fn split(exchanges: [Exchange], marks: [Mark]) -> Split {
  require not exchanges.is_empty()

  in_order = marks.sorted_by(mark => mark.from)
  ends = latest_ends(in_order)
  usual_round_trip = median_round_trip(exchanges)
  var by_marks_passed = Map<Int, List<Exchange>>(), left_out = 0
  for exchange in exchanges {
    (sent, received) = time_in_flight(exchange, usual_round_trip)
    begun = in_order.partition_point(mark => mark.from <= received)
    if begun > 0 and ends[begun - 1] >= sent {
      left_out += 1
    } else {
      by_marks_passed.get_or_insert(begun, []).push(exchange)
    }
  }

  Split { stretches: by_marks_passed.values(), left_out }
}
