// Which allowed clocks could have produced a set of exchanges.
//
// An allowed clock's offset is a curve over the reference's time, whose slope stays near one
// central drift. No message arrives before it's sent, so each request puts a floor under that
// curve, and each reply a ceiling over it. Delay only moves them apart. The arithmetic here is
// exact, so rounding can't make them cross.
part demands

import ./exchange { Exchange }

// Drifts count in parts per `scale`, and scaled offsets in `scale`ths of a nanosecond.
pub const scale = 1_000_000_000_000_000_000
pub const ppm = scale / 1_000_000
pub const ppb = ppm / 1000

pub type Drift = Int where -scale <= it <= scale
pub type MaxDrift = Int where 0 <= it <= scale
pub type Tolerance = Int where it >= 0
pub type Leeway = Int where 0 <= it <= 1

// What's assumed of a clock that doesn't step.
pub data Limits {
  max_drift: MaxDrift,
  wander: MaxDrift = 0,  // how far the drift may be from the central drift, either way
  leeway: Leeway = 0,    // how much further it may be above it, for rounding
  tolerance: Tolerance,  // how many nanoseconds a timestamp may be from the curve
  stray: Tolerance = 0,  // how much of that may be the clock itself, and not just rounding
} where stray <= tolerance

// A real clock's central drift needn't be a whole number of parts. If it's 1/3 ppm, the drifts
// around it reach into one more part than twice the wander. With no wander, a clock's drift is
// taken to be whole.
pub fn Limits.with_wander(self, wander: MaxDrift) -> Limits {
  Limits { ..self, wander, leeway: min(wander, 1) }
}

pub data Drifts { slowest: Drift, fastest: Drift }

// The drifts that a clock with this central drift may have.
pub fn Limits.around(self, central: Drift) -> Drifts {
  Drifts {
    slowest: max(central - @wander, -@max_drift),
    fastest: min(central + @wander + @leeway, @max_drift),
  }
}

// A clock that never steps, as the claims describe it. At the reference's time zero, it's ahead by
// the scaled offset `base`.
pub spec data SteadyClock { base: Int, drift: Int }

pub spec fn SteadyClock.offset(self, time: Int) -> Int { @base + @drift * time }
pub spec fn SteadyClock.reading(self, time: Int) -> Int { time * scale + @offset(time) }

// The request left before it arrived, and so did the reply.
pub spec fn SteadyClock.allows(self, exchange: Exchange, tolerance: Int) -> Bool {
  (exchange.device_send - tolerance) * scale <= @reading(exchange.reference_receive)
    and @reading(exchange.reference_send) <= (exchange.device_receive + tolerance) * scale
}

pub spec fn SteadyClock.allows_all(self, exchanges: [Exchange], tolerance: Int) -> Bool {
  every exchange in exchanges { @allows(exchange, tolerance) }
}

pub spec fn SteadyClock.explains(self, exchanges: [Exchange], limits: Limits) -> Bool {
  -limits.max_drift <= @drift <= limits.max_drift and @allows_all(exchanges, limits.tolerance)
}

// The least that a clock with this drift can have been ahead at time zero, scaled.
fn floor_of(exchange: Exchange, drift: Drift, tolerance: Tolerance) -> i128 {
  (i128(exchange.device_send) - exchange.reference_receive - tolerance) * scale
    - i128(drift) * exchange.reference_receive
}

// The most that it can have been ahead.
fn ceiling_of(exchange: Exchange, drift: Drift, tolerance: Tolerance) -> i128 {
  (i128(exchange.device_receive) - exchange.reference_send + tolerance) * scale
    - i128(drift) * exchange.reference_send
}

// The highest floor and the lowest ceiling for one drift, with the position of the exchange that
// sets each. If they cross, no clock has that drift.
pub data Band { floor: i128, floor_at: Size, ceiling: i128, ceiling_at: Size }

pub fn band(exchanges: [Exchange], drift: Drift, tolerance: Tolerance) -> Band {
  require not exchanges.is_empty()
  claim result.floor_at < exchanges.size and result.ceiling_at < exchanges.size
  claim result.floor == floor_of(exchanges[result.floor_at], drift, tolerance)
  claim result.ceiling == ceiling_of(exchanges[result.ceiling_at], drift, tolerance)
  claim every exchange in exchanges {
    floor_of(exchange, drift, tolerance) <= result.floor
      and result.ceiling <= ceiling_of(exchange, drift, tolerance)
  }

  var floor = floor_of(exchanges[0], drift, tolerance), floor_at = 0
  var ceiling = ceiling_of(exchanges[0], drift, tolerance), ceiling_at = 0
  for at, exchange in exchanges {
    low = floor_of(exchange, drift, tolerance)
    high = ceiling_of(exchange, drift, tolerance)
    if low > floor {
      floor = low
      floor_at = at
    }

    if high < ceiling {
      ceiling = high
      ceiling_at = at
    }
  }

  Band { floor, floor_at, ceiling, ceiling_at }
}

// Whether one straight line passes between all the floors and ceilings. This is the search in
// `extreme_drift`, but a line needs only the highest floor and the lowest ceiling, in any order.
// That makes it twice as fast, and finding a step takes many of these.
fn is_steady(exchanges: [Exchange], limits: Limits) -> Bool {
  require not exchanges.is_empty()
  claim terminates

  var drift: Drift = limits.max_drift
  loop {
    decreases drift + limits.max_drift

    tightest = band(exchanges, drift, limits.tolerance)
    overlap = tightest.floor - tightest.ceiling
    if overlap <= 0 { return true }

    leverage = i128(exchanges[tightest.ceiling_at].reference_send)
      - exchanges[tightest.floor_at].reference_receive
    if leverage <= 0 { return false }
    move = (overlap - 1) / leverage + 1
    if move > drift + limits.max_drift { return false }
    drift = Int(drift - move)
  }
}

// The least and the most central drift of any allowed clock that explains the exchanges, or none if
// there's no such clock.
pub fn central_drifts(exchanges: [Exchange], limits: Limits) -> Drifts? {
  demanded = try demands(exchanges, limits)
  slowest = max(demanded.slowest - limits.wander - limits.leeway, -limits.max_drift)
  fastest = min(demanded.fastest + limits.wander, limits.max_drift)
  if slowest > fastest { none } else { Drifts { slowest, fastest } }
}

spec fn is_possible_drift(drift: Int, exchanges: [Exchange], limits: Limits) -> Bool {
  any clock: SteadyClock { clock.drift == drift and clock.explains(exchanges, limits) }
}

// How far a reply's ceiling is above a request's floor, scaled.
spec fn room(request: Exchange, reply: Exchange, drift: Int, tolerance: Int) -> Int {
  run = reply.reference_send - request.reference_receive
  (reply.device_receive - request.device_send - run + 2 * tolerance) * scale - drift * run
}

pub spec fn leaves_room(drift: Int, exchanges: [Exchange], limits: Limits) -> Bool {
  -limits.max_drift <= drift <= limits.max_drift and every request in exchanges {
    every reply in exchanges { room(request, reply, drift, limits.tolerance) >= 0 }
  }
}

// The room changes in a straight line with the drift, so it can't run out between two that work.
pub proof fn drifts_between_leave_room(
  slow: Int,
  drift: Int,
  fast: Int,
  exchanges: [Exchange],
  limits: Limits,
) {
  require slow <= drift <= fast
  require is_possible_drift(slow, exchanges, limits), is_possible_drift(fast, exchanges, limits)
  claim leaves_room(slow, exchanges, limits) and leaves_room(fast, exchanges, limits)
  claim leaves_room(drift, exchanges, limits)

  prove every request in exchanges {
    every reply in exchanges { room(request, reply, drift, limits.tolerance) >= 0 }
  } by {
    product_is_between(slow, drift, fast, reply.reference_send - request.reference_receive)
  }
}

proof fn product_is_between(low: Int, middle: Int, high: Int, factor: Int) {
  require low <= middle <= high
  claim middle * factor <= max(low * factor, high * factor)
}

// Whether some allowed clock, with some delays, could have produced the exchanges.
pub fn is_explained(exchanges: [Exchange], limits: Limits) -> Bool {
  claim result == any clock: SteadyClock { clock.explains(exchanges, limits) }

  if exchanges.is_empty() { return true }
  if limits.wander + limits.leeway == 0 { return is_steady(exchanges, limits) }
  central_drifts(exchanges, limits) is not none
}

// The least wander, in whole parts per billion, with which an allowed clock explains the exchanges,
// if the other limits stay. It's none if no wander would do.
pub fn least_wander(exchanges: [Exchange], limits: Limits) -> MaxDrift? {
  demanded = try demands(exchanges, limits)
  change = demanded.slowest - demanded.fastest
  if change <= 0 { return 0 }

  // Any wander at all brings one part of leeway.
  max((change - 1).ceil_div(2 * ppb), 1) * ppb
}

// Whatever the two trips take, a steady clock allows the exchange that it timestamps.
pub proof fn delay_is_never_a_step(
  clock: SteadyClock,
  exchange: Exchange,
  tolerance: Tolerance,
  outbound: Int,
  back: Int,
) {
  require clock.drift >= -scale, outbound >= 0, back >= 0
  require (
    exchange.device_send * scale - clock.reading(exchange.reference_receive - outbound)
  ).abs() <= tolerance * scale
  require (exchange.device_receive * scale - clock.reading(exchange.reference_send + back)).abs()
    <= tolerance * scale
  claim clock.allows(exchange, tolerance)
}
