// Splits a device's exchanges at the steps that the user marked.
part timeline

import ./envelope { Limits }
import ./exchange { Exchange }
import ./flight
import ./gaps
import ./marks { Mark, are_separate }
import ./seconds { second }
import ./setback { Border }

pub data Split {
  stretches: List<List<Exchange>>,
  left_out: List<Exchange>,  // those that may have been under way during a step
}

// The reference replied before the mark, however its timestamp was rounded. The reply also arrived
// before it, unless the clock went back during the exchange.
spec fn is_before(exchange: Exchange, mark: Mark, limits: Limits) -> Bool {
  exchange.reference_send + limits.tolerance < mark.from
    and flight.is_shown_before(exchange.device_receive, mark.from, exchange, limits)
}

spec fn is_after(exchange: Exchange, mark: Mark, limits: Limits) -> Bool {
  exchange.reference_receive - limits.tolerance > mark.to
    and flight.is_shown_after(exchange.device_send, mark.to, exchange, limits)
}

spec fn on_one_side(exchanges: [Exchange], mark: Mark, limits: Limits) -> Bool {
  (every exchange in exchanges { is_before(exchange, mark, limits) })
    or (every exchange in exchanges { is_after(exchange, mark, limits) })
}

// This mark comes between the two exchanges, and no other does.
spec fn is_alone_between(
  mark: Mark,
  earlier: Exchange,
  later: Exchange,
  marks: [Mark],
  limits: Limits,
) -> Bool {
  is_before(earlier, mark, limits) and is_after(later, mark, limits) and every other in marks {
    other == mark or is_after(earlier, other, limits) or is_before(later, other, limits)
  }
}

// No mark is within 5 s of it, so it wasn't under way at a step, whatever else was.
spec fn is_settled(one: Exchange, marks: [Mark], limits: Limits) -> Bool {
  margin = limits.tolerance + 5 * second
  every mark in marks {
    mark.to < one.reference_receive - margin or mark.from > one.reference_send + margin
  }
}

// Even if the clock went back, the request left after the marks before it. Either they're over 5 s
// earlier, or a settled exchange from just before the last of them shows it.
spec fn request_is_clear(one: Exchange, log: [Exchange], marks: [Mark], limits: Limits) -> Bool {
  (every mark in marks {
    is_before(one, mark, limits) or mark.to < one.reference_receive - limits.tolerance - 5 * second
  })
    or any mark in marks {
      any earlier in log {
        is_alone_between(mark, earlier, one, marks, limits)
          and is_settled(earlier, marks, limits)
          and setback.left_after(one, mark.to, earlier, limits)
      }
    }
}

// Likewise, the reply arrived before the marks after it.
spec fn reply_is_clear(one: Exchange, log: [Exchange], marks: [Mark], limits: Limits) -> Bool {
  (every mark in marks {
    is_after(one, mark, limits) or mark.from > one.reference_send + limits.tolerance + 5 * second
  })
    or any mark in marks {
      any later in log {
        is_alone_between(mark, one, later, marks, limits)
          and is_settled(later, marks, limits)
          and setback.returned_before(one, mark.from, later, limits)
      }
    }
}

pub spec fn crosses_no_mark(
  stretch: [Exchange],
  log: [Exchange],
  marks: [Mark],
  limits: Limits,
) -> Bool {
  (every mark in marks { on_one_side(stretch, mark, limits) })
    and (every one in stretch { request_is_clear(one, log, marks, limits) })
    and every one in stretch { reply_is_clear(one, log, marks, limits) }
}

// The stretch has only the log's exchanges, and has each as often as the log does.
spec fn is_part_of(stretch: [Exchange], log: [Exchange]) -> Bool {
  every one in stretch { stretch.count_of(one) == log.count_of(one) }
}

// A mark comes between them, so they share no exchange either.
spec fn are_apart(a: [Exchange], b: [Exchange], marks: [Mark], limits: Limits) -> Bool {
  any mark in marks {
    (every one in a { is_before(one, mark, limits) })
      and every one in b { is_after(one, mark, limits) }
  }
}

spec fn are_parts_of(
  stretches: [List<Exchange>],
  log: [Exchange],
  marks: [Mark],
  limits: Limits,
) -> Bool {
  every at, stretch in stretches {
    stretch.size > 0
      and is_part_of(stretch, log)
      and every before in 0..at { are_apart(stretches[before], stretch, marks, limits) }
  }
}

// It's at most 5 s, or else at least half of the round trips are this long. A negative one isn't.
spec fn is_usual(round_trip: Int, log: [Exchange]) -> Bool {
  2 * log.count(one => max(one.round_trip(), 5 * second) >= round_trip) >= log.size
}

// Only time that the clock counted forward widens it, so no step back makes a distant mark near.
spec fn widest_reach(one: Exchange, usual_round_trip: Int, limits: Limits) -> Int {
  counted = one.device_receive - one.device_send
  max(max(5 * second, usual_round_trip), 2 * counted) + 4 * limits.tolerance
}

spec fn is_near_mark(one: Exchange, marks: [Mark], usual_round_trip: Int, limits: Limits) -> Bool {
  reach = widest_reach(one, usual_round_trip, limits)
  any mark in marks {
    mark.from <= one.reference_send + reach and mark.to >= one.reference_receive - reach
  }
}

// The exchange is near a mark, or else every exchange between it and a mark is.
spec fn may_be_left_out(
  one: Exchange,
  log: [Exchange],
  marks: [Mark],
  usual_round_trip: Int,
  limits: Limits,
) -> Bool {
  is_near_mark(one, marks, usual_round_trip, limits) or any mark in marks {
    every other in log {
      time = other.reference_receive
      if mark.to < time < one.reference_receive or one.reference_receive < time < mark.from {
        is_near_mark(other, marks, usual_round_trip, limits)
      }
    }
  }
}

spec fn leaves_out_little(
  stretches: [List<Exchange>],
  log: [Exchange],
  marks: [Mark],
  usual_round_trip: Int,
  limits: Limits,
) -> Bool {
  every one in log {
    (any stretch in stretches { stretch.has(one) })
      or may_be_left_out(one, log, marks, usual_round_trip, limits)
  }
}

spec fn are_the_rest(left_out: [Exchange], stretches: [List<Exchange>], log: [Exchange]) -> Bool {
  (every one in left_out { log.has(one) }) and every one in log {
    left_out.has(one) == not any stretch in stretches { stretch.has(one) }
  }
}

// Only a mark splits the log or leaves an exchange out, and all those that it leaves out are
// listed.
pub spec fn accounts_for(
  log: [Exchange],
  stretches: [List<Exchange>],
  left_out: [Exchange],
  marks: [Mark],
  limits: Limits,
) -> Bool {
  are_parts_of(stretches, log, marks, limits)
    and stretches.sum(stretch => stretch.size) + left_out.size == log.size
    and are_the_rest(left_out, stretches, log)
    and any usual: i128 {
      is_usual(usual, log) and leaves_out_little(stretches, log, marks, usual, limits)
    }
}

// The marks have to be merged already. The exchanges keep their order.
pub fn split(exchanges: [Exchange], marks: [Mark], limits: Limits) -> Split {
  require not exchanges.is_empty()
  proved require are_separate(marks)
  claim every stretch in result.stretches { crosses_no_mark(stretch, exchanges, marks, limits) }

  claim accounts_for(exchanges, result.stretches, result.left_out, marks, limits)
  claim gaps.have_own_gaps(result.stretches, marks)

  timeline = Timeline {
    log: exchanges,
    marks,
    usual_round_trip: median_round_trip(exchanges),
    limits,
  }

  parts = timeline.split()
  proof parts_have_own_gaps(parts.stretches, exchanges, marks, limits)
  parts
}

proof fn parts_have_own_gaps(
  stretches: [List<Exchange>],
  log: [Exchange],
  marks: [Mark],
  limits: Limits,
) {
  require are_parts_of(stretches, log, marks, limits)
  require every stretch in stretches { crosses_no_mark(stretch, log, marks, limits) }
  claim gaps.have_own_gaps(stretches, marks)

  prove every stretch in stretches { gaps.is_beside(stretch[0].reference_receive, stretch, marks) }
}
