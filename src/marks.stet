// Splits a device's exchanges at the steps that the user marked.
part timeline

import ./envelope { Limits }
import ./exchange { Exchange }
import ./flight
import ./gaps
import ./seconds { second }
import ./setback { Border }

// The clock stepped at some time in this interval, by the reference's clock.
pub data Mark { from: Int, to: Int } where from <= to

spec fn Mark.holds(self, inner: Mark) -> Bool { @from <= inner.from and inner.to <= @to }

spec fn are_inside(inner: [Mark], outer: [Mark]) -> Bool {
  every mark in inner {
    any other in outer { other.holds(mark) }
  }
}

// They're in order, and no two share a moment.
spec fn are_separate(marks: [Mark]) -> Bool {
  every j in 0..marks.size {
    every i in 0..j { marks[i].to < marks[j].from }
  }
}

// The marks reach from one end of it to the other, and each shares a moment with the next.
spec fn Mark.is_made_of(self, marks: [Mark]) -> Bool {
  (any mark in marks { mark.from == @from }) and every time in @from..@to {
    any mark in marks { mark.from <= time < mark.to }
  }
}

// Marks that share a moment have become one, and nothing else has changed but their order.
pub spec fn is_merged(merged: [Mark], marked: [Mark]) -> Bool {
  are_separate(merged)
    and (every whole in merged { whole.is_made_of(marked) })
    and are_inside(marked, merged)
}

fn merge(marked: [Mark]) -> List<Mark> {
  claim is_merged(result, marked)

  in_order = marked.sorted_by(mark => mark.from)
  var merged = List<Mark>()
  for at, mark in in_order {
    invariant are_separate(merged)
    invariant every whole in merged {
      every later in at..in_order.size { whole.from <= in_order[later].from }
    }

    invariant every done in 0..at {
      any whole in merged { whole.holds(in_order[done]) }
    }

    if merged.last() is some(latest) and mark.from <= latest.to {
      merged[merged.size - 1].to = max(latest.to, mark.to)
    } else {
      merged.push(mark)
    }
  }

  merged
}

// Repeating a mark, adding one inside another or changing their order leaves the same steps.
pub proof fn repeats_are_ignored(a: [Mark], b: [Mark]) {
  require are_inside(a, b) and are_inside(b, a)
  claim merge(a) == merge(b)

  stays_inside(merge(a), a, merge(b), b)
  stays_inside(merge(b), b, merge(a), a)
}

proof fn stays_inside(merged_inner: [Mark], inner: [Mark], merged_outer: [Mark], outer: [Mark]) {
  require is_merged(merged_inner, inner), is_merged(merged_outer, outer), are_inside(inner, outer)
  claim are_inside(merged_inner, merged_outer)

  prove are_inside(inner, merged_outer)

  // Each one starts in an outer mark, and can't run past its end, since none of its parts does.
  prove every whole in merged_inner {
    any other in merged_outer { other.from <= whole.from <= other.to }
  }

  prove every whole in merged_inner {
    every other in merged_outer { not (whole.from <= other.to < whole.to) }
  } by {
    whole.has_no_hole(other.to, inner)
  }
}

proof fn Mark.has_no_hole(self, time: Int, marks: [Mark]) {
  require @is_made_of(marks)
  claim if @from <= time < @to {
    any mark in marks { mark.from <= time < mark.to }
  }
}

pub data Split {
  marks: List<Mark>,  // one for each step
  stretches: List<List<Exchange>>,
  left_out: List<Exchange>,  // those that may have been under way during a step
}

// The reference replied before the mark, however its timestamp was rounded. The reply also arrived
// before it, unless the clock went back during the exchange.
spec fn is_before(exchange: Exchange, mark: Mark, limits: Limits) -> Bool {
  exchange.reference_send + limits.tolerance < mark.from
    and flight.is_shown_before(exchange.device_receive, mark.from, exchange, limits)
}

spec fn is_after(exchange: Exchange, mark: Mark, limits: Limits) -> Bool {
  exchange.reference_receive - limits.tolerance > mark.to
    and flight.is_shown_after(exchange.device_send, mark.to, exchange, limits)
}

spec fn on_one_side(exchanges: [Exchange], mark: Mark, limits: Limits) -> Bool {
  (every exchange in exchanges { is_before(exchange, mark, limits) })
    or (every exchange in exchanges { is_after(exchange, mark, limits) })
}

// This mark comes between the two exchanges, and no other does.
spec fn is_alone_between(
  mark: Mark,
  earlier: Exchange,
  later: Exchange,
  marks: [Mark],
  limits: Limits,
) -> Bool {
  is_before(earlier, mark, limits) and is_after(later, mark, limits) and every other in marks {
    other == mark or is_after(earlier, other, limits) or is_before(later, other, limits)
  }
}

// No mark is within 5 s of it, so it wasn't under way at a step, whatever else was.
spec fn is_settled(one: Exchange, marks: [Mark], limits: Limits) -> Bool {
  margin = limits.tolerance + 5 * second
  every mark in marks {
    mark.to < one.reference_receive - margin or mark.from > one.reference_send + margin
  }
}

// Even if the clock went back, the request left after the marks before it. Either they're over 5 s
// earlier, or a settled exchange from just before the last of them shows it.
spec fn request_is_clear(one: Exchange, log: [Exchange], marks: [Mark], limits: Limits) -> Bool {
  (every mark in marks {
    is_before(one, mark, limits) or mark.to < one.reference_receive - limits.tolerance - 5 * second
  })
    or any mark in marks {
      any earlier in log {
        is_alone_between(mark, earlier, one, marks, limits)
          and is_settled(earlier, marks, limits)
          and setback.left_after(one, mark.to, earlier, limits)
      }
    }
}

// Likewise, the reply arrived before the marks after it.
spec fn reply_is_clear(one: Exchange, log: [Exchange], marks: [Mark], limits: Limits) -> Bool {
  (every mark in marks {
    is_after(one, mark, limits) or mark.from > one.reference_send + limits.tolerance + 5 * second
  })
    or any mark in marks {
      any later in log {
        is_alone_between(mark, one, later, marks, limits)
          and is_settled(later, marks, limits)
          and setback.returned_before(one, mark.from, later, limits)
      }
    }
}

pub spec fn crosses_no_mark(
  stretch: [Exchange],
  log: [Exchange],
  marks: [Mark],
  limits: Limits,
) -> Bool {
  (every mark in marks { on_one_side(stretch, mark, limits) })
    and (every one in stretch { request_is_clear(one, log, marks, limits) })
    and every one in stretch { reply_is_clear(one, log, marks, limits) }
}

// The stretch has only the log's exchanges, and has each as often as the log does.
spec fn is_part_of(stretch: [Exchange], log: [Exchange]) -> Bool {
  every one in stretch { stretch.count_of(one) == log.count_of(one) }
}

// A mark comes between them, so they share no exchange either.
spec fn are_apart(a: [Exchange], b: [Exchange], marks: [Mark], limits: Limits) -> Bool {
  any mark in marks {
    (every one in a { is_before(one, mark, limits) })
      and every one in b { is_after(one, mark, limits) }
  }
}

spec fn are_parts_of(
  stretches: [List<Exchange>],
  log: [Exchange],
  marks: [Mark],
  limits: Limits,
) -> Bool {
  every at, stretch in stretches {
    stretch.size > 0
      and is_part_of(stretch, log)
      and every before in 0..at { are_apart(stretches[before], stretch, marks, limits) }
  }
}

// It's at most 5 s, or else at least half of the round trips are this long. A negative one isn't.
spec fn is_usual(round_trip: Int, log: [Exchange]) -> Bool {
  2 * log.count(one => max(one.round_trip(), 5 * second) >= round_trip) >= log.size
}

// Only time that the clock counted forward widens it, so no step back makes a distant mark near.
spec fn widest_reach(one: Exchange, usual_round_trip: Int, limits: Limits) -> Int {
  counted = one.device_receive - one.device_send
  max(max(5 * second, usual_round_trip), 2 * counted) + 4 * limits.tolerance
}

spec fn is_near_mark(one: Exchange, marks: [Mark], usual_round_trip: Int, limits: Limits) -> Bool {
  reach = widest_reach(one, usual_round_trip, limits)
  any mark in marks {
    mark.from <= one.reference_send + reach and mark.to >= one.reference_receive - reach
  }
}

// The exchange is near a mark, or else every exchange between it and a mark is.
spec fn may_be_left_out(
  one: Exchange,
  log: [Exchange],
  marks: [Mark],
  usual_round_trip: Int,
  limits: Limits,
) -> Bool {
  is_near_mark(one, marks, usual_round_trip, limits) or any mark in marks {
    every other in log {
      time = other.reference_receive
      if mark.to < time < one.reference_receive or one.reference_receive < time < mark.from {
        is_near_mark(other, marks, usual_round_trip, limits)
      }
    }
  }
}

spec fn leaves_out_little(
  stretches: [List<Exchange>],
  log: [Exchange],
  marks: [Mark],
  usual_round_trip: Int,
  limits: Limits,
) -> Bool {
  every one in log {
    (any stretch in stretches { stretch.has(one) })
      or may_be_left_out(one, log, marks, usual_round_trip, limits)
  }
}

spec fn are_the_rest(left_out: [Exchange], stretches: [List<Exchange>], log: [Exchange]) -> Bool {
  (every one in left_out { log.has(one) }) and every one in log {
    left_out.has(one) == not any stretch in stretches { stretch.has(one) }
  }
}

// Only a mark splits the log or leaves an exchange out, and all those that it leaves out are
// listed.
pub spec fn accounts_for(
  log: [Exchange],
  stretches: [List<Exchange>],
  left_out: [Exchange],
  marks: [Mark],
  limits: Limits,
) -> Bool {
  are_parts_of(stretches, log, marks, limits)
    and stretches.sum(stretch => stretch.size) + left_out.size == log.size
    and are_the_rest(left_out, stretches, log)
    and any usual: i128 {
      is_usual(usual, log) and leaves_out_little(stretches, log, marks, usual, limits)
    }
}

// Marks may overlap, and be in any order. The exchanges keep theirs.
pub fn split(exchanges: [Exchange], marked: [Mark], limits: Limits) -> Split {
  require not exchanges.is_empty()
  claim is_merged(result.marks, marked)
  claim every stretch in result.stretches {
    crosses_no_mark(stretch, exchanges, result.marks, limits)
  }

  claim accounts_for(exchanges, result.stretches, result.left_out, result.marks, limits)
  claim gaps.have_own_gaps(result.stretches, result.marks)

  marks = merge(marked)
  timeline = Timeline {
    log: exchanges,
    marks,
    usual_round_trip: median_round_trip(exchanges),
    limits,
  }

  (stretches, left_out) = timeline.split()
  proof parts_have_own_gaps(stretches, exchanges, marks, limits)
  Split { marks, stretches, left_out }
}

proof fn parts_have_own_gaps(
  stretches: [List<Exchange>],
  log: [Exchange],
  marks: [Mark],
  limits: Limits,
) {
  require are_parts_of(stretches, log, marks, limits)
  require every stretch in stretches { crosses_no_mark(stretch, log, marks, limits) }
  claim gaps.have_own_gaps(stretches, marks)

  prove every stretch in stretches { gaps.is_beside(stretch[0].reference_receive, stretch, marks) }
}
