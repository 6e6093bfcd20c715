// How fast and how slowly a clock must have run, to pass between the floors and ceilings.
part of envelope

// The reference's two timestamps in an exchange.
pub type Leg = request | reply

fn Leg.time(self, exchange: Exchange) -> Int {
  match self {
    :request => exchange.reference_receive
    :reply => exchange.reference_send
  }
}

// A request's floor, or a reply's ceiling negated. So their sum is how far the two cross.
fn Leg.pressure(self, exchange: Exchange, drift: Drift, tolerance: Tolerance) -> i128 {
  match self {
    :request => floor_of(exchange, drift, tolerance)
    :reply => -ceiling_of(exchange, drift, tolerance)
  }
}

// A floor and a later ceiling limit how fast the clock gained between them. A ceiling and a later
// floor limit how slowly.
pub table Extreme | sign: Int | earlier: Leg | later: Leg {
  slowest         | -1        | :reply       | :request
  fastest         | 1         | :request     | :reply
}

// How far a reply's ceiling is above a request's floor, scaled, if the drift between them is this.
spec fn room(request: Exchange, reply: Exchange, drift: Int, tolerance: Int) -> Int {
  run = reply.reference_send - request.reference_receive
  (reply.device_receive - request.device_send - run + 2 * tolerance) * scale - drift * run
}

// The drift isn't too far toward this extreme for any floor and ceiling.
spec fn has_room(extreme: Extreme, drift: Int, exchanges: [Exchange], tolerance: Int) -> Bool {
  every request in exchanges {
    every reply in exchanges {
      if extreme.sign * (reply.reference_send - request.reference_receive) >= 0 {
        room(request, reply, drift, tolerance) >= 0
      }
    }
  }
}

// A clock with this central drift can be slow enough for every floor and ceiling, and fast enough.
pub spec fn leaves_room(central: Int, exchanges: [Exchange], limits: Limits) -> Bool {
  -limits.max_drift <= central <= limits.max_drift
    and has_room(:fastest, limits.least_drift(central), exchanges, limits.tolerance)
    and has_room(:slowest, limits.most_drift(central), exchanges, limits.tolerance)
}

// The list has the same exchanges, in the order of one leg.
spec fn is_in_order(list: [Exchange], leg: Leg, exchanges: [Exchange]) -> Bool {
  (every one in list { exchanges.has(one) })
    and (every one in exchanges { list.has(one) })
    and every j in 0..list.size {
      every i in 0..j { leg.time(list[i]) <= leg.time(list[j]) }
    }
}

spec fn crossing_of(
  a: Exchange,
  b: Exchange,
  drift: Drift,
  tolerance: Tolerance,
  extreme: Extreme,
) -> Int {
  extreme.earlier.pressure(a, drift, tolerance) + extreme.later.pressure(b, drift, tolerance)
}

// A floor that's `overlap` above a ceiling, and the time between the two.
data Crossing { overlap: i128, leverage: i128 }

spec fn Crossing.is_worst(
  self,
  earlier: [Exchange],
  later: [Exchange],
  drift: Drift,
  tolerance: Tolerance,
  extreme: Extreme,
) -> Bool {
  (every a in earlier {
    every b in later {
      if extreme.earlier.time(a) <= extreme.later.time(b) {
        crossing_of(a, b, drift, tolerance, extreme) <= @overlap
      }
    }
  })
    and (@overlap == 0 or any a in earlier {
      any b in later {
        @overlap == crossing_of(a, b, drift, tolerance, extreme)
          and @leverage == extreme.later.time(b) - extreme.earlier.time(a)
      }
    })
    and @overlap >= 0
    and @leverage >= 0
}

// The floor and ceiling that cross the most at this drift, of those that limit it on one side. Its
// overlap is zero if none do. Each list has all of the exchanges, in the order of that leg.
fn worst_crossing(
  earlier: [Exchange],
  later: [Exchange],
  drift: Drift,
  tolerance: Tolerance,
  extreme: Extreme,
) -> Crossing {
  proved require every j in 0..earlier.size {
    every i in 0..j {
      extreme.earlier.time(earlier[i]) <= extreme.earlier.time(earlier[j])
    }
  }

  proved require every j in 0..later.size {
    every i in 0..j { extreme.later.time(later[i]) <= extreme.later.time(later[j]) }
  }

  claim terminates
  claim result.is_worst(earlier, later, drift, tolerance, extreme)

  var worst = Crossing { overlap: 0, leverage: 0 }
  var passed = 0, most = i128(0), most_at = 0
  for at, one in later {
    invariant worst.is_worst(earlier, later[..at], drift, tolerance, extreme)
    invariant 0 <= passed <= earlier.size
    invariant passed == 0
      or (at > 0 and extreme.earlier.time(earlier[passed - 1]) <= extreme.later.time(later[at - 1]))
    invariant passed == 0
      or (0 <= most_at < passed
        and most == extreme.earlier.pressure(earlier[most_at], drift, tolerance))
    invariant every i in 0..passed {
      extreme.earlier.pressure(earlier[i], drift, tolerance) <= most
    }

    time = extreme.later.time(one)
    while passed < earlier.size and extreme.earlier.time(earlier[passed]) <= time {
      invariant 0 <= passed <= earlier.size
      invariant passed == 0 or extreme.earlier.time(earlier[passed - 1]) <= time
      invariant passed == 0
        or (0 <= most_at < passed
          and most == extreme.earlier.pressure(earlier[most_at], drift, tolerance))
      invariant every i in 0..passed {
        extreme.earlier.pressure(earlier[i], drift, tolerance) <= most
      }

      pressure = extreme.earlier.pressure(earlier[passed], drift, tolerance)
      if passed == 0 or pressure > most {
        most = pressure
        most_at = passed
      }

      passed += 1
    }

    if passed == 0 { continue }
    overlap = most + extreme.later.pressure(one, drift, tolerance)
    if overlap > worst.overlap {
      worst = Crossing { overlap, leverage: i128(time) - extreme.earlier.time(earlier[most_at]) }
    }
  }

  worst
}

// A drift within the limit has room just when it isn't past the bound. With no bound, none has.
spec fn is_bound(
  bound: Int?,
  extreme: Extreme,
  exchanges: [Exchange],
  max_drift: Int,
  tolerance: Int,
) -> Bool {
  (if bound is some(most) { -max_drift <= most <= max_drift }) and every drift: Drift {
    if -max_drift <= drift <= max_drift {
      has_room(extreme, drift, exchanges, tolerance)
        == (bound is some(most) and extreme.sign * drift <= extreme.sign * most)
    }
  }
}

proof fn room_grows_inward(
  extreme: Extreme,
  drift: Int,
  inner: Int,
  exchanges: [Exchange],
  tolerance: Int,
) {
  require has_room(extreme, drift, exchanges, tolerance),
    extreme.sign * inner <= extreme.sign * drift
  claim has_room(extreme, inner, exchanges, tolerance)

  prove every request in exchanges {
    every reply in exchanges {
      if extreme.sign * (reply.reference_send - request.reference_receive) >= 0 {
        room(request, reply, inner, tolerance) >= room(request, reply, drift, tolerance)
      }
    }
  } by {
    spec run = extreme.sign * (reply.reference_send - request.reference_receive)
    if run >= 0 {
      mul_monotonic(extreme.sign * inner, extreme.sign * drift, run)
    }
  }
}

// The furthest drift toward this extreme that one floor and one ceiling leave room for.
fn pair_bound(earlier: Exchange, later: Exchange, tolerance: Tolerance, extreme: Extreme) -> i128 {
  require extreme.earlier.time(earlier) < extreme.later.time(later)
  claim every drift: Drift {
    match extreme {
      :fastest => (room(earlier, later, drift, tolerance) >= 0) == (drift <= result)
      :slowest => (room(later, earlier, drift, tolerance) >= 0) == (drift >= result)
    }
  }

  leverage = i128(extreme.later.time(later)) - extreme.earlier.time(earlier)
  overlap =
    extreme.earlier.pressure(earlier, 0, tolerance) + extreme.later.pressure(later, 0, tolerance)
  most = (-overlap).floor_div(leverage)
  prove every drift: Drift { (drift * leverage <= -overlap) == (drift <= most) }

  prove every drift: Drift { (-drift * leverage <= -overlap) == (-drift <= most) }

  extreme.sign * most
}

// The bound of the pair that seems tightest, or the nearest drift to it that's within the limit.
fn first_bound(earlier: [Exchange], later: [Exchange], limits: Limits, extreme: Extreme) -> Drift {
  proved require every one in earlier { later.has(one) }
  claim terminates
  claim -limits.max_drift <= result <= limits.max_drift
  claim every other: Drift {
    if extreme.sign * result < extreme.sign * other <= limits.max_drift {
      not has_room(extreme, other, later, limits.tolerance)
    }
  }

  limit = extreme.sign * limits.max_drift
  (from, to) = tightest_pair(earlier, later, limits.tolerance, extreme) else return limit
  if extreme.later.time(later[to]) <= extreme.earlier.time(earlier[from]) { return limit }
  bound = pair_bound(earlier[from], later[to], limits.tolerance, extreme)
  Int(bound.clamp(-limits.max_drift, limits.max_drift))
}

// The slowest or fastest drift that a clock could have kept up between every two of the exchanges,
// or none if that's past the other limit.
//
// This is Newton's method. It starts at one pair's bound, and each round moves in just far enough
// to uncross the worst floor and ceiling, so it never passes a drift that works.
fn extreme_drift(
  earlier: [Exchange],
  later: [Exchange],
  limits: Limits,
  extreme: Extreme,
) -> Drift? {
  proved require is_in_order(earlier, extreme.earlier, later)
    and is_in_order(later, extreme.later, later)
  claim terminates
  claim is_bound(result, extreme, later, limits.max_drift, limits.tolerance)

  var drift: Drift = first_bound(earlier, later, limits, extreme)
  loop {
    invariant -limits.max_drift <= drift <= limits.max_drift

    // This is the reason that the search is right.
    invariant every other: Drift {
      if extreme.sign * drift < extreme.sign * other <= limits.max_drift {
        not has_room(extreme, other, later, limits.tolerance)
      }
    }

    decreases extreme.sign * drift + limits.max_drift

    worst = worst_crossing(earlier, later, drift, limits.tolerance, extreme)
    prove every other: Drift {
      if worst.overlap <= 0 and extreme.sign * other <= extreme.sign * drift {
        has_room(extreme, other, later, limits.tolerance)
      }
    } by {
      room_grows_inward(extreme, drift, other, later, limits.tolerance)
    }

    if worst.overlap <= 0 { return drift }
    prove every other: Drift {
      if has_room(extreme, other, later, limits.tolerance) {
        worst.overlap <= extreme.sign * (drift - other) * worst.leverage
      }
    }

    // Each unit that the drift moves in takes the leverage off the overlap.
    if worst.leverage <= 0 { return none }
    move = ceil_div(worst.overlap, worst.leverage)
    if move > extreme.sign * drift + limits.max_drift { return none }
    drift = Int(drift - extreme.sign * move)
  }
}

// Two drifts within the limit are slow enough and fast enough just when they reach these.
spec fn are_demanded(
  demanded: Drifts?,
  exchanges: [Exchange],
  max_drift: Int,
  tolerance: Int,
) -> Bool {
  (if demanded is some(drifts) {
    drifts.slowest.abs() <= max_drift and drifts.fastest.abs() <= max_drift
  })
    and every low: Drift {
      every high: Drift {
        if low.abs() <= max_drift and high.abs() <= max_drift {
          (has_room(:fastest, low, exchanges, tolerance)
              and has_room(:slowest, high, exchanges, tolerance))
            == (demanded is some(drifts) and low <= drifts.fastest and high >= drifts.slowest)
        }
      }
    }
}

proof fn order_is_ignored(a: [Exchange], b: [Exchange], tolerance: Int) {
  require (every one in a { b.has(one) }), every one in b { a.has(one) }
  claim every drift: Drift {
    has_room(:fastest, drift, a, tolerance) == has_room(:fastest, drift, b, tolerance)
      and has_room(:slowest, drift, a, tolerance) == has_room(:slowest, drift, b, tolerance)
  }
}

fn demands_in_order(requests: [Exchange], replies: [Exchange], limits: Limits) -> Drifts? {
  proved require is_in_order(requests, :request, requests)
    and is_in_order(replies, :reply, requests)
  claim are_demanded(result, requests, limits.max_drift, limits.tolerance)

  proof order_is_ignored(requests, replies, limits.tolerance)
  Drifts {
    slowest: try extreme_drift(replies, requests, limits, :slowest),
    fastest: try extreme_drift(requests, replies, limits, :fastest),
  }
}

// What the exchanges demand of a clock that doesn't step. Its drift was at least `slowest` at some
// time, and at most `fastest` at some time, so if those cross, the drift changed. It's none if no
// drift within the limit is enough.
fn demands(exchanges: [Exchange], limits: Limits) -> Drifts? {
  claim are_demanded(result, exchanges, limits.max_drift, limits.tolerance)

  // A log seldom has to be copied, since replies mostly leave in the order that requests came.
  if exchanges.is_sorted_by(one => one.reference_receive)
      and exchanges.is_sorted_by(one => one.reference_send) {
    return demands_in_order(exchanges, exchanges, limits)
  }

  requests = exchanges.sorted_by(one => one.reference_receive)
  proof order_is_ignored(requests, exchanges, limits.tolerance)
  demands_in_order(requests, exchanges.sorted_by(one => one.reference_send), limits)
}
