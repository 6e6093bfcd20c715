// Finds where a clock stepped, in exchanges that no allowed clock explains.
import ./envelope { Limits, DeviceClock, is_explained }
import ./exchange { Exchange }

// Positions of exchanges. No allowed clock explains those from `first` to `last`, inclusive.
pub data Suspect {
  first: Size,
  likely_first: Size,  // If there's no other step nearby, the step is no earlier than this one.
  last: Size,
}

// No allowed clock explains the exchanges from position `from` up to `until`.
pub spec fn holds_step(exchanges: [Exchange], from: Int, until: Int, limits: Limits) -> Bool {
  0 <= from < until <= exchanges.size
    and every clock: DeviceClock { not clock.explains(exchanges[from..until], limits) }
}

pub spec fn Suspect.is_justified(self, exchanges: [Exchange], limits: Limits) -> Bool {
  holds_step(exchanges, @first, @last + 1, limits)
}

type End = front | back

fn run_at(end: End, exchanges: [Exchange], size: Int) -> [Exchange] {
  match end {
    :front => exchanges[..size]
    :back => exchanges[exchanges.size - size..]
  }
}

// The fewest exchanges at one end that no allowed clock explains, or none if one explains them all.
// It doubles and then bisects, so a nearby step is cheap to find in a long log.
fn shortest_unexplained(end: End, exchanges: [Exchange], limits: Limits) -> Size? {
  claim if result is some(size) {
    1 <= size <= exchanges.size and not is_explained(run_at(end, exchanges, size), limits)
  } else {
    is_explained(exchanges, limits)
  }

  var explained = 0, unexplained = min(1, exchanges.size)
  while is_explained(run_at(end, exchanges, unexplained), limits) {
    if unexplained == exchanges.size { return none }
    explained = unexplained
    unexplained = min(2 * unexplained, exchanges.size)
  }

  while unexplained - explained > 1 {
    middle = (explained + unexplained) / 2
    if is_explained(run_at(end, exchanges, middle), limits) {
      explained = middle
    } else {
      unexplained = middle
    }
  }

  unexplained
}

// The first exchange that breaks with those since `start`.
fn next_break(exchanges: [Exchange], start: Size, limits: Limits) -> Size? {
  claim if result is some(at) {
    holds_step(exchanges, start, at + 1, limits)
  } else {
    is_explained(exchanges[start..], limits)
  }

  start + (try shortest_unexplained(:front, exchanges[start..], limits)) - 1
}

// The last exchange that breaks with those that follow it. There must be one.
fn last_break(exchanges: [Exchange], limits: Limits) -> Size {
  claim holds_step(exchanges, result, exchanges.size, limits)

  exchanges.size - (shortest_unexplained(:back, exchanges, limits) else panic("these hold a step"))
}

// Suspects that touch become one, so that a clock that's wrong throughout is reported once.
fn add_suspect(edit suspects: List<Suspect>, suspect: Suspect) {
  if suspects.last() is some(previous) and suspect.first <= previous.last + 1 {
    suspects[suspects.size - 1].last = suspect.last
  } else {
    suspects.push(suspect)
  }
}

// The exchanges must be in the order that the reference received them.
pub fn find_suspects(exchanges: [Exchange], limits: Limits) -> List<Suspect> {
  claim result.is_empty() == is_explained(exchanges, limits)
  claim every suspect in result { suspect.is_justified(exchanges, limits) }

  var suspects = List<Suspect>(), upcoming = next_break(exchanges, 0, limits)
  while upcoming is some(last) {
    // The prover can find this for itself, but it's why a refusal is justified.
    invariant every suspect in suspects { suspect.is_justified(exchanges, limits) }
    invariant if upcoming is some(at) {
      at < exchanges.size and every suspect in suspects { suspect.last <= at }
    }

    // And this is why no step that shows goes without one.
    invariant (suspects.is_empty() and upcoming is none) == is_explained(exchanges, limits)

    first = last_break(exchanges[..last + 1], limits)

    // An exchange that contradicts itself can't start the next run.
    next = next_break(exchanges, if first == last { last + 1 } else { last }, limits)

    // The run after the step pins the new curve, and the step is after the last exchange that
    // misses that curve.
    likely_first = last_break(exchanges[..next else exchanges.size], limits)
    add_suspect(edit suspects, Suspect { first, likely_first, last })
    upcoming = next
  }

  suspects
}
