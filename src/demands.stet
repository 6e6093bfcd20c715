// How fast and how slowly a clock must have run, to pass between the floors and ceilings.
part of envelope

// The reference's two timestamps in an exchange.
type Leg = request | reply

fn Leg.time(self, exchange: Exchange) -> Int {
  match self {
    :request => exchange.reference_receive
    :reply => exchange.reference_send
  }
}

// A request's floor, or a reply's ceiling negated. So their sum is how far the two cross.
fn Leg.pressure(self, exchange: Exchange, drift: Drift, tolerance: Tolerance) -> i128 {
  match self {
    :request => floor_of(exchange, drift, tolerance)
    :reply => -ceiling_of(exchange, drift, tolerance)
  }
}

// A floor and a later ceiling limit how fast the clock gained between them. A ceiling and a later
// floor limit how slowly.
table Extreme | sign: Int | earlier: Leg | later: Leg {
  slowest     | -1        | :reply       | :request
  fastest     | 1         | :request     | :reply
}

// A floor that's `overlap` above a ceiling, and the time between the two.
data Crossing { overlap: i128, leverage: i128 }

// The floor and ceiling that cross the most at this drift, of those that limit it on one side. Its
// overlap is zero if none do. Each list has all of the exchanges, in the order of that leg.
fn worst_crossing(
  earlier: [Exchange],
  later: [Exchange],
  drift: Drift,
  tolerance: Tolerance,
  extreme: Extreme,
) -> Crossing {
  var worst = Crossing { overlap: 0, leverage: 0 }
  var passed = 0, most = i128(0), most_at = 0
  for one in later {
    time = extreme.later.time(one)
    while passed < earlier.size and extreme.earlier.time(earlier[passed]) <= time {
      pressure = extreme.earlier.pressure(earlier[passed], drift, tolerance)
      if passed == 0 or pressure > most {
        most = pressure
        most_at = passed
      }

      passed += 1
    }

    if passed == 0 { continue }
    overlap = most + extreme.later.pressure(one, drift, tolerance)
    if overlap > worst.overlap {
      worst = Crossing { overlap, leverage: i128(time) - extreme.earlier.time(earlier[most_at]) }
    }
  }

  worst
}

// The slowest or fastest drift that a clock could have kept up between every two of the exchanges,
// or none if that's past the other limit.
//
// This is Newton's method. It starts at the limit, and each round moves in just far enough to
// uncross the worst floor and ceiling, so it never passes a drift that works.
fn extreme_drift(
  earlier: [Exchange],
  later: [Exchange],
  limits: Limits,
  extreme: Extreme,
) -> Drift? {
  claim terminates

  var drift: Drift = extreme.sign * limits.max_drift
  loop {
    decreases extreme.sign * drift + limits.max_drift

    worst = worst_crossing(earlier, later, drift, limits.tolerance, extreme)
    if worst.overlap <= 0 { return drift }

    // Each unit that the drift moves in takes the leverage off the overlap.
    if worst.leverage <= 0 { return none }
    move = (worst.overlap - 1) / worst.leverage + 1
    if move > extreme.sign * drift + limits.max_drift { return none }
    drift = Int(drift - extreme.sign * move)
  }
}

fn demands_in_order(requests: [Exchange], replies: [Exchange], limits: Limits) -> Drifts? {
  Drifts {
    slowest: try extreme_drift(replies, requests, limits, :slowest),
    fastest: try extreme_drift(requests, replies, limits, :fastest),
  }
}

// What the exchanges demand of a clock that doesn't step. Its drift was at least `slowest` at some
// time, and at most `fastest` at some time, so if those cross, the drift changed. It's none if no
// drift within the limit is enough.
fn demands(exchanges: [Exchange], limits: Limits) -> Drifts? {
  // A log seldom has to be copied, since replies mostly leave in the order that requests came.
  if exchanges.is_sorted_by(one => one.reference_receive)
      and exchanges.is_sorted_by(one => one.reference_send) {
    return demands_in_order(exchanges, exchanges, limits)
  }

  requests = exchanges.sorted_by(one => one.reference_receive)
  demands_in_order(requests, exchanges.sorted_by(one => one.reference_send), limits)
}
