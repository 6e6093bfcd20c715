// Places a device's exchanges among its marks.
part of split

// The exchange is after the first `count` marks, and before the rest.
spec fn has_passed(exchange: Exchange, marks: [Mark], count: Int, limits: Limits) -> Bool {
  every at, mark in marks {
    if at < count { is_after(exchange, mark, limits) } else { is_before(exchange, mark, limits) }
  }
}

// A negative round trip shows how far the clock went back, and not how long the trips took.
fn assumed_round_trip(exchange: Exchange) -> i128 {
  measured = exchange.round_trip()
  if measured >= 0 { measured } else { min(-measured, setback.longest_hidden_trip) }
}

fn median_round_trip(exchanges: [Exchange]) -> i128 {
  require not exchanges.is_empty()
  claim is_usual(result, exchanges)

  in_order = exchanges.map(exchange => assumed_round_trip(exchange)).sorted()
  middle = (exchanges.size - 1) / 2
  prove in_order[middle..].count(trip => trip >= in_order[middle]) == exchanges.size - middle
  prove exchanges.count(one => assumed_round_trip(one) >= in_order[middle])
    >= exchanges.size - middle
  in_order[middle]
}

data TimeInFlight { sent: i128, received: i128 }

// The device sent before the reference's first timestamp and received after its second, by up to
// a round trip. A step in mid-flight distorts the measured round trip, so the usual one counts too.
fn time_in_flight(exchange: Exchange, usual_round_trip: i128, limits: Limits) -> TimeInFlight {
  claim result.sent >= exchange.reference_receive - widest_reach(exchange, usual_round_trip, limits)
  claim result.received
    <= exchange.reference_send + widest_reach(exchange, usual_round_trip, limits)

  reach = max(assumed_round_trip(exchange), usual_round_trip) + limits.tolerance
  sent = flight.earliest(exchange.device_send, exchange, limits)
  received = flight.latest(exchange.device_receive, exchange, limits)
  TimeInFlight {
    sent: min(sent, exchange.reference_receive - reach),
    received: max(received, exchange.reference_send + reach),
  }
}

// A device's exchanges and its marks, which are arranged so that an exchange is quick to place.
type Timeline { log: [Exchange], marks: [Mark], usual_round_trip: i128, limits: Limits }
  claim are_separate(@marks)
  claim is_usual(@usual_round_trip, @log)

// How many marks came before the exchange, or none if its own timestamps may overlap one.
fn Timeline.marks_passed(self, exchange: Exchange) -> Size? {
  claim if result is some(count) {
    count <= @marks.size and has_passed(exchange, @marks, count, @limits)
  } else {
    is_near_mark(exchange, @marks, @usual_round_trip, @limits)
  }

  TimeInFlight { sent, received } = time_in_flight(exchange, @usual_round_trip, @limits)
  begun = @marks.partition_point(mark => mark.from <= received)
  if begun > 0 and @marks[begun - 1].to >= sent { none } else { begun }
}

// Exchanges by the number of marks that came before them.
type Groups = List<List<Exchange>>

spec fn Timeline.has_grouped(self, groups: Groups) -> Bool {
  groups.size == @marks.size + 1
    and (every passed, group in groups {
      is_part_of(group, @log)
        and every one in group { @log.has(one) and has_passed(one, @marks, passed, @limits) }
    })
    and every one in @log {
      is_near_mark(one, @marks, @usual_round_trip, @limits)
        or any _, group in groups { group.has(one) }
    }
}

data Grouping {
  groups: Groups,
  overlapping: List<Exchange>,  // those that are in no group, since they may overlap a mark
}

fn Timeline.group(self) -> Grouping {
  claim @has_grouped(result.groups)
  claim result.groups.sum(group => group.size) + result.overlapping.size == @log.size
  claim are_the_rest(result.overlapping, result.groups, @log)

  var groups = List.filled(@marks.size + 1, List<Exchange>()), overlapping = List<Exchange>()
  for at, exchange in @log {
    invariant groups.sum(group => group.size) + overlapping.size == at
    invariant every one in overlapping { @log.has(one) and @marks_passed(one) is none }
    invariant every passed, group in groups {
      every one in group { @marks_passed(one) == passed }
    }

    invariant every _, group in groups { is_part_of(group, @log[..at]) }
    invariant every one in @log[..at] {
      if @marks_passed(one) is some(passed) {
        groups[passed].has(one)
      } else {
        overlapping.has(one)
      }
    }

    if @marks_passed(exchange) is some(passed) {
      groups[passed].push(exchange)
    } else {
      overlapping.push(exchange)
    }
  }

  Grouping { groups, overlapping }
}

// Whether an exchange that came after this many marks is far from all of them.
fn Timeline.can_witness(self, exchange: Exchange, passed: Int) -> Bool {
  require 0 <= passed <= @marks.size
  claim if result { is_settled(exchange, @marks, @limits) }

  (passed == 0 or setback.are_far_apart(@marks[passed - 1].to, exchange.reference_receive, @limits))
    and (passed == @marks.size
      or setback.are_far_apart(exchange.reference_send, @marks[passed].from, @limits))
}

// Where a group meets the marks before it, if there are any.
fn Timeline.start_of(self, groups: Groups, passed: Int) -> Border? {
  proved require @has_grouped(groups) and 0 <= passed < groups.size and groups[passed].size > 0
  claim every one in groups[passed] {
    (result is some(border) and border.may_catch_request(one, @limits))
      or request_is_clear(one, @log, @marks, @limits)
  }

  claim every one in groups[passed] {
    if result is some(border) and border.may_catch_request(one, @limits) {
      may_be_left_out(one, @log, @marks, @usual_round_trip, @limits)
    }
  }

  if passed == 0 { return none }
  neighbor = groups[..passed].last_where(other => not other.is_empty())?.last()
  witness = groups[passed - 1].last_where(one => @can_witness(one, passed - 1))
  prove if witness is some(earlier) {
    @log.has(earlier) and is_settled(earlier, @marks, @limits) and every one in groups[passed] {
      is_alone_between(@marks[passed - 1], earlier, one, @marks, @limits)
    }
  }

  nearest =
    groups[passed].map(one => one.reference_receive).min() else panic("the group isn't empty")
  prove every count, group in groups {
    every other in group {
      (if count < passed { is_before(other, @marks[passed - 1], @limits) })
        and if count > passed {
          is_after(other, @marks[passed], @limits) and nearest < @marks[passed].from
        }
    }
  }

  Border { time: @marks[passed - 1].to, nearest, neighbor, witness }
}

// Where it meets the marks after it.
fn Timeline.end_of(self, groups: Groups, passed: Int) -> Border? {
  proved require @has_grouped(groups) and 0 <= passed < groups.size and groups[passed].size > 0
  claim every one in groups[passed] {
    (result is some(border) and border.may_catch_reply(one, @limits))
      or reply_is_clear(one, @log, @marks, @limits)
  }

  claim every one in groups[passed] {
    if result is some(border) and border.may_catch_reply(one, @limits) {
      may_be_left_out(one, @log, @marks, @usual_round_trip, @limits)
    }
  }

  if passed == @marks.size { return none }
  group = groups[passed]
  neighbor = groups[passed + 1..].first_where(other => not other.is_empty())?.first()
  witness = groups[passed + 1].first_where(one => @can_witness(one, passed + 1))
  prove if witness is some(later) {
    @log.has(later) and is_settled(later, @marks, @limits) and every one in group {
      is_alone_between(@marks[passed], one, later, @marks, @limits)
    }
  }

  nearest = group.map(one => one.reference_receive).max() else panic("the group isn't empty")
  prove every other in @log {
    if nearest < other.reference_receive < @marks[passed].from {
      is_near_mark(other, @marks, @usual_round_trip, @limits)
    }
  }

  Border { time: @marks[passed].from, nearest, neighbor, witness }
}

fn may_be_caught(exchange: Exchange, start: Border?, end: Border?, limits: Limits) -> Bool {
  (start is some(border) and border.may_catch_request(exchange, limits))
    or (end is some(border) and border.may_catch_reply(exchange, limits))
}

data TrimmedGroup {
  stretch: List<Exchange>,
  caught: List<Exchange>,  // those whose delay a step back may have hidden
}

fn Timeline.trim(self, groups: Groups, passed: Int) -> TrimmedGroup {
  proved require @has_grouped(groups) and 0 <= passed < groups.size and groups[passed].size > 0
  claim is_part_of(result.stretch, @log)
  claim every one in result.stretch { has_passed(one, @marks, passed, @limits) }
  claim every one in groups[passed] {
    result.stretch.has(one) or may_be_left_out(one, @log, @marks, @usual_round_trip, @limits)
  }

  claim crosses_no_mark(result.stretch, @log, @marks, @limits)
  claim result.stretch.size + result.caught.size == groups[passed].size
  claim every one in result.stretch { groups[passed].has(one) }
  claim every one in result.caught { groups[passed].has(one) }
  claim every one in groups[passed] { result.stretch.has(one) != result.caught.has(one) }

  (start, end) = (@start_of(groups, passed), @end_of(groups, passed))
  TrimmedGroup {
    stretch: groups[passed].filter(one => not may_be_caught(one, start, end, @limits)),
    caught: groups[passed].filter(one => may_be_caught(one, start, end, @limits)),
  }
}

fn Timeline.split(self) -> Split {
  claim every stretch in result.stretches { crosses_no_mark(stretch, @log, @marks, @limits) }
  claim accounts_for(@log, result.stretches, result.left_out, @marks, @limits)

  Grouping { groups, overlapping } = @group()
  var stretches = List<List<Exchange>>(), left_out = overlapping
  for passed in 0..@marks.size + 1 {
    invariant every stretch in stretches {
      passed > 0 and every one in stretch {
        every at in passed - 1..@marks.size { is_before(one, @marks[at], @limits) }
      }
    }

    invariant every count, group in groups {
      if count < passed {
        every one in group {
          (any stretch in stretches { stretch.has(one) })
            or may_be_left_out(one, @log, @marks, @usual_round_trip, @limits)
        }
      }
    }

    invariant are_parts_of(stretches, @log, @marks, @limits)
    invariant stretches.sum(stretch => stretch.size)
        + left_out.size
        + groups[passed..].sum(group => group.size)
      == @log.size

    invariant every one in left_out {
      every count in passed..groups.size { not groups[count].has(one) }
    }

    invariant every one in @log {
      left_out.has(one)
        or (any stretch in stretches { stretch.has(one) })
        or any count in passed..groups.size { groups[count].has(one) }
    }

    if groups[passed].is_empty() { continue }
    TrimmedGroup { stretch, caught } = @trim(groups, passed)
    prove every earlier in stretches { are_apart(earlier, stretch, @marks, @limits) }
    prove every one in caught {
      every earlier in stretches { not earlier.has(one) }
    }

    prove every one in caught {
      every count in passed + 1..groups.size { not groups[count].has(one) }
    }

    if not stretch.is_empty() { stretches.push(stretch) }
    left_out += caught
  }

  Split { stretches, left_out }
}
