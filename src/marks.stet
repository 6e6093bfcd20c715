// Splits a device's exchanges at the steps that the user marked.
part timeline

import ./envelope { Limits }
import ./exchange { Exchange }
import ./flight
import ./seconds { second }
import ./setback { Border }

// The clock stepped at some time in this interval, by the reference's clock.
pub data Mark { from: Int, to: Int } where from <= to

pub data Split {
  stretches: List<List<Exchange>>,
  left_out: Int,  // how many exchanges may have been under way during a step
}

// The reference replied before the mark, however its timestamp was rounded. The reply also arrived
// before it, unless the clock went back during the exchange.
spec fn is_before(exchange: Exchange, mark: Mark, limits: Limits) -> Bool {
  exchange.reference_send + limits.tolerance < mark.from
    and flight.is_shown_before(exchange.device_receive, mark.from, exchange, limits)
}

spec fn is_after(exchange: Exchange, mark: Mark, limits: Limits) -> Bool {
  exchange.reference_receive - limits.tolerance > mark.to
    and flight.is_shown_after(exchange.device_send, mark.to, exchange, limits)
}

spec fn on_one_side(exchanges: [Exchange], mark: Mark, limits: Limits) -> Bool {
  (every exchange in exchanges { is_before(exchange, mark, limits) })
    or (every exchange in exchanges { is_after(exchange, mark, limits) })
}

// This mark comes between the two exchanges, and no other does.
spec fn is_alone_between(
  mark: Mark,
  earlier: Exchange,
  later: Exchange,
  marks: [Mark],
  limits: Limits,
) -> Bool {
  is_before(earlier, mark, limits) and is_after(later, mark, limits) and every other in marks {
    other == mark or is_after(earlier, other, limits) or is_before(later, other, limits)
  }
}

// Even if the clock went back, the request left after the marks before it. Either they're over 5 s
// earlier, or an exchange from just before the last of them shows it.
spec fn request_is_clear(one: Exchange, log: [Exchange], marks: [Mark], limits: Limits) -> Bool {
  (every mark in marks {
    is_before(one, mark, limits) or mark.to < one.reference_receive - limits.tolerance - 5 * second
  })
    or any mark in marks {
      any earlier in log {
        is_alone_between(mark, earlier, one, marks, limits)
          and setback.left_after(one, mark.to, earlier, limits)
      }
    }
}

// Likewise, the reply arrived before the marks after it.
spec fn reply_is_clear(one: Exchange, log: [Exchange], marks: [Mark], limits: Limits) -> Bool {
  (every mark in marks {
    is_after(one, mark, limits) or mark.from > one.reference_send + limits.tolerance + 5 * second
  })
    or any mark in marks {
      any later in log {
        is_alone_between(mark, one, later, marks, limits)
          and setback.returned_before(one, mark.from, later, limits)
      }
    }
}

pub spec fn crosses_no_mark(
  stretch: [Exchange],
  log: [Exchange],
  marks: [Mark],
  limits: Limits,
) -> Bool {
  (every mark in marks { on_one_side(stretch, mark, limits) })
    and (every one in stretch { request_is_clear(one, log, marks, limits) })
    and every one in stretch { reply_is_clear(one, log, marks, limits) }
}

proof fn order_of_marks_is_ignored(
  stretch: [Exchange],
  log: [Exchange],
  sorted: [Mark],
  marks: [Mark],
  limits: Limits,
) {
  require every mark in marks { sorted.has(mark) }
  require every mark in sorted { marks.has(mark) }
  require crosses_no_mark(stretch, log, sorted, limits)
  claim crosses_no_mark(stretch, log, marks, limits)
}

// Marks may overlap, and be in any order. The exchanges must be in the order that the reference
// received them, and they keep it.
pub fn split(exchanges: [Exchange], marks: [Mark], limits: Limits) -> Split {
  require not exchanges.is_empty()
  claim every stretch in result.stretches { crosses_no_mark(stretch, exchanges, marks, limits) }

  in_order = marks.sorted_by(mark => mark.from)
  usual_round_trip = median_round_trip(exchanges)
  timeline = Timeline {
    log: exchanges,
    marks: in_order,
    ends: latest_ends(in_order),
    usual_round_trip,
    limits,
  }

  groups = timeline.group()
  var stretches = groups.map((passed, _) => timeline.trim(groups, passed))
  stretches.retain(stretch => not stretch.is_empty())
  prove every stretch in stretches { crosses_no_mark(stretch, exchanges, marks, limits) } by {
    order_of_marks_is_ignored(stretch, exchanges, timeline.marks, marks, limits)
  }

  Split { left_out: exchanges.size - stretches.sum(stretch => stretch.size), stretches }
}
