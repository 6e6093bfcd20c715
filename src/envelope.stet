// Which allowed clocks could have produced a set of exchanges.
//
// An allowed clock's offset is a curve over the reference's time, whose slope stays near one
// central drift. No message arrives before it's sent, so each request puts a floor under that
// curve, and each reply a ceiling over it. Delay only moves them apart. The arithmetic here is
// exact, so rounding can't make them cross.
part demands, hull, lowest_clock, reach

import ./division { ceil_div }
import ./exchange { Exchange }

// Drifts count in parts per `scale`, and scaled offsets in `scale`ths of a nanosecond.
pub const scale = 1_000_000_000_000_000_000
pub const ppm = scale / 1_000_000
pub const ppb = ppm / 1000

pub type Drift = Int where -scale <= it <= scale
pub type MaxDrift = Int where 0 <= it <= scale
pub type Tolerance = Int where it >= 0

// A real clock's central drift needn't be a whole number of parts. If it's 1/3 ppm, the drifts
// around it reach into one more part than twice the wander. The leeway is that part.
pub type Leeway = Int where 0 <= it <= 1

// What's assumed of a clock that doesn't step.
pub data Limits {
  max_drift: MaxDrift,
  wander: MaxDrift = 0,  // how far the drift may be from the central drift, either way
  leeway: Leeway = 0,    // how much further it may be above it, for rounding
  tolerance: Tolerance,  // how many nanoseconds a timestamp may be from the curve
  stray: Tolerance = 0,  // how much of that may be the clock itself, and not just rounding
} where stray <= tolerance

// Any wander comes with the leeway. With none, a clock's drift is taken to be whole.
pub fn Limits.with_wander(self, wander: MaxDrift) -> Limits {
  claim result.wander == wander and result.leeway == if wander == 0 { 0 } else { 1 }
  claim result.max_drift == @max_drift and result.tolerance == @tolerance and result.stray == @stray

  Limits { ..self, wander, leeway: min(wander, 1) }
}

pub fn Limits.without_leeway(self) -> Limits {
  claim result.leeway == 0 and result.wander == @wander
  claim result.max_drift == @max_drift and result.tolerance == @tolerance and result.stray == @stray

  Limits { ..self, leeway: 0 }
}

// They allow only a steady clock, whose drift never changes.
fn Limits.is_steady(self) -> Bool { @wander == 0 and @leeway == 0 }

pub data Drifts { slowest: Drift, fastest: Drift }

// The drifts that a clock with this central drift may have.
pub fn Limits.around(self, central: Drift) -> Drifts {
  Drifts {
    slowest: max(central - @wander, -@max_drift),
    fastest: min(central + @wander + @leeway, @max_drift),
  }
}

// Any clock at all, as the claims describe it. It has a scaled offset for each nanosecond of the
// reference's time that an i128 can count. What it's allowed to do depends on its central drift.
pub spec data DeviceClock { central: Int, offsets: List<Int> }

pub spec fn DeviceClock.offset(self, time: Int) -> Int {
  opaque
  @offsets.get(time - i128.min_value()) else 0
}

pub spec fn DeviceClock.drift(self, time: Int) -> Int { @offset(time + 1) - @offset(time) }
pub spec fn DeviceClock.reading(self, time: Int) -> Int { time * scale + @offset(time) }

// Its drift is between these at every moment, so it never jumps either.
pub spec fn DeviceClock.drifts_within(self, slowest: Int, fastest: Int) -> Bool {
  every time: i128 { slowest <= @drift(time) <= fastest }
}

pub spec fn Limits.least_drift(self, central: Int) -> Int { max(central - @wander, -@max_drift) }

pub spec fn Limits.most_drift(self, central: Int) -> Int {
  min(central + @wander + @leeway, @max_drift)
}

// It wanders no further than it may, though its drift may be over the limit.
pub spec fn DeviceClock.wanders_within(self, limits: Limits) -> Bool {
  @drifts_within(@central - limits.wander, @central + limits.wander + limits.leeway)
}

pub spec fn DeviceClock.is_allowed(self, limits: Limits) -> Bool {
  -limits.max_drift <= @central <= limits.max_drift
    and @drifts_within(limits.least_drift(@central), limits.most_drift(@central))
}

// The request left before it arrived, and so did the reply.
pub spec fn DeviceClock.allows(self, exchange: Exchange, tolerance: Int) -> Bool {
  (exchange.device_send - tolerance) * scale <= @reading(exchange.reference_receive)
    and @reading(exchange.reference_send) <= (exchange.device_receive + tolerance) * scale
}

pub spec fn DeviceClock.allows_all(self, exchanges: [Exchange], tolerance: Int) -> Bool {
  every exchange in exchanges { @allows(exchange, tolerance) }
}

pub spec fn DeviceClock.explains(self, exchanges: [Exchange], limits: Limits) -> Bool {
  @is_allowed(limits) and @allows_all(exchanges, limits.tolerance)
}

pub spec fn has_allowed_clock(exchanges: [Exchange], limits: Limits) -> Bool {
  any clock: DeviceClock { clock.explains(exchanges, limits) }
}

// The same limits, but with the leeway only if no clock explains the exchanges without it.
pub spec fn Limits.needed_for(self, exchanges: [Exchange]) -> Limits {
  if has_allowed_clock(exchanges, @without_leeway()) { @without_leeway() } else { self }
}

// What a clock gains between two times is what its drifts add up to.
pub proof fn gain_is_within(clock: DeviceClock, slowest: Int, fastest: Int, from: Int, to: Int) {
  require clock.drifts_within(slowest, fastest)
  require i128.min_value() <= from <= i128.max_value(), i128.min_value() <= to <= i128.max_value()
  decreases (to - from).abs()
  claim if from <= to {
    slowest * (to - from) <= clock.offset(to) - clock.offset(from) <= fastest * (to - from)
  } else {
    fastest * (to - from) <= clock.offset(to) - clock.offset(from) <= slowest * (to - from)
  }

  if from < to { gain_is_within(clock, slowest, fastest, from, to - 1) }
  if to < from { gain_is_within(clock, slowest, fastest, from, to + 1) }
}

// The least that a clock with this drift can have been ahead at time zero, scaled.
fn floor_of(exchange: Exchange, drift: Drift, tolerance: Tolerance) -> i128 {
  (i128(exchange.device_send) - exchange.reference_receive - tolerance) * scale
    - i128(drift) * exchange.reference_receive
}

// The most that it can have been ahead.
fn ceiling_of(exchange: Exchange, drift: Drift, tolerance: Tolerance) -> i128 {
  (i128(exchange.device_receive) - exchange.reference_send + tolerance) * scale
    - i128(drift) * exchange.reference_send
}

// The highest floor and the lowest ceiling for one drift, with the position of the exchange that
// sets each. If they cross, no clock has that drift.
data Band { floor: i128, floor_at: Size, ceiling: i128, ceiling_at: Size }

fn band(exchanges: [Exchange], drift: Drift, tolerance: Tolerance) -> Band {
  require not exchanges.is_empty()
  claim result.floor_at < exchanges.size and result.ceiling_at < exchanges.size
  claim result.floor == floor_of(exchanges[result.floor_at], drift, tolerance)
  claim result.ceiling == ceiling_of(exchanges[result.ceiling_at], drift, tolerance)
  claim every exchange in exchanges {
    floor_of(exchange, drift, tolerance) <= result.floor
      and result.ceiling <= ceiling_of(exchange, drift, tolerance)
  }

  var floor = floor_of(exchanges[0], drift, tolerance), floor_at = 0
  var ceiling = ceiling_of(exchanges[0], drift, tolerance), ceiling_at = 0
  for at, exchange in exchanges {
    low = floor_of(exchange, drift, tolerance)
    high = ceiling_of(exchange, drift, tolerance)
    if low > floor {
      floor = low
      floor_at = at
    }

    if high < ceiling {
      ceiling = high
      ceiling_at = at
    }
  }

  Band { floor, floor_at, ceiling, ceiling_at }
}

// Whether one straight line passes between all the floors and ceilings. This is the search in
// `extreme_drift`, but a line needs only the highest floor and the lowest ceiling, in any order.
// That makes it twice as fast, and finding a step takes many of these.
fn has_straight_line(exchanges: [Exchange], limits: Limits) -> Bool {
  require not exchanges.is_empty()
  proved require limits.is_steady()
  claim terminates
  claim result == any drift: Drift { leaves_room(drift, exchanges, limits) }

  var drift: Drift = limits.max_drift
  loop {
    invariant -limits.max_drift <= drift <= limits.max_drift
    invariant every other: Drift {
      if drift < other <= limits.max_drift {
        not has_room(:fastest, other, exchanges, limits.tolerance)
      }
    }

    decreases drift + limits.max_drift

    tightest = band(exchanges, drift, limits.tolerance)
    overlap = tightest.floor - tightest.ceiling
    if overlap <= 0 { return true }

    leverage = i128(exchanges[tightest.ceiling_at].reference_send)
      - exchanges[tightest.floor_at].reference_receive
    spec request = exchanges[tightest.floor_at]
    spec reply = exchanges[tightest.ceiling_at]
    prove every other: Drift {
      room(request, reply, other, limits.tolerance) == (drift - other) * leverage - overlap
    }

    if leverage <= 0 { return false }
    move = ceil_div(overlap, leverage)
    prove every other: Drift {
      if drift - other < move { not has_room(:fastest, other, exchanges, limits.tolerance) }
    }

    if move > drift + limits.max_drift { return false }
    drift = Int(drift - move)
  }
}

// The least and the most central drift of any allowed clock that explains the exchanges, or none if
// there's no such clock.
pub fn central_drifts(exchanges: [Exchange], limits: Limits) -> Drifts? {
  claim if result is some(drifts) { drifts.slowest <= drifts.fastest }
  claim every central: Drift {
    leaves_room(central, exchanges, limits)
      == (result is some(drifts) and drifts.slowest <= central <= drifts.fastest)
  }

  // If a clock past the limit could have produced them too, they reach the limit.
  claim every clock: DeviceClock {
    if clock.wanders_within(limits)
        and clock.allows_all(exchanges, limits.tolerance)
        and result is some(drifts) {
      drifts.slowest <= max(clock.central, -limits.max_drift)
        and drifts.fastest >= min(clock.central, limits.max_drift)
    }
  }

  demanded = try demands(exchanges, limits)
  proof demands_reach(demanded, exchanges, limits)
  slowest = max(demanded.slowest - limits.wander - limits.leeway, -limits.max_drift)
  fastest = min(demanded.fastest + limits.wander, limits.max_drift)
  if slowest > fastest { none } else { Drifts { slowest, fastest } }
}

// Whether some allowed clock, with some delays, could have produced the exchanges.
pub fn is_explained(exchanges: [Exchange], limits: Limits) -> Bool {
  claim result == has_allowed_clock(exchanges, limits)

  proof room_is_all_it_takes(exchanges, limits)
  if exchanges.is_empty() { return true }
  if limits.is_steady() { return has_straight_line(exchanges, limits) }
  central_drifts(exchanges, limits) is not none
}

// With this much wander or more, an allowed clock explains the exchanges. With a part per billion
// less, none does, and if there's no figure, none does with any wander.
pub spec fn is_least_wander(figure: Int?, exchanges: [Exchange], limits: Limits) -> Bool {
  (if figure is some(least) { least % ppb == 0 }) and every wander: MaxDrift {
    if has_allowed_clock(exchanges, limits.with_wander(wander)) {
      figure is some(least) and wander > least - ppb
    } else {
      not (figure is some(least) and wander >= least)
    }
  }
}

// The least wander, in whole parts per billion, with which an allowed clock explains the exchanges,
// if the other limits stay. It's none if no wander would do.
pub fn least_wander(exchanges: [Exchange], limits: Limits) -> MaxDrift? {
  claim is_least_wander(result, exchanges, limits)

  found = demands(exchanges, limits)
  prove every wander: MaxDrift {
    has_allowed_clock(exchanges, limits.with_wander(wander))
      == (found is some(drifts) and drifts.slowest - drifts.fastest <= 2 * wander + min(wander, 1))
  } by {
    demands_decide(found, exchanges, limits.with_wander(wander))
  }

  demanded = try found
  change = demanded.slowest - demanded.fastest
  if change <= 0 { return 0 }

  // Any wander at all brings one part of leeway. The rest is shared between its two directions.
  max(Int(ceil_div(change - 1, 2 * ppb)), 1) * ppb
}

pub proof fn more_wander_refuses_no_more(exchanges: [Exchange], limits: Limits, more: MaxDrift) {
  require more >= limits.wander,
    limits.leeway <= limits.wander,
    has_allowed_clock(exchanges, limits)
  claim has_allowed_clock(exchanges, limits.with_wander(more))
}

// Whatever the two trips take, a clock that never goes back allows the exchange that it timestamps.
pub proof fn delay_is_never_a_step(
  clock: DeviceClock,
  exchange: Exchange,
  tolerance: Tolerance,
  sent: i128,
  received: i128,
) {
  require clock.never_goes_back()
  require sent <= exchange.reference_receive, exchange.reference_send <= received
  require (exchange.device_send * scale - clock.reading(sent)).abs() <= tolerance * scale
  require (exchange.device_receive * scale - clock.reading(received)).abs() <= tolerance * scale
  claim clock.allows(exchange, tolerance)

  readings_rise(clock, sent, exchange.reference_receive)
  readings_rise(clock, exchange.reference_send, received)
}

pub spec fn DeviceClock.never_goes_back(self) -> Bool {
  every time: i128 { @drift(time) >= -scale }
}

pub proof fn readings_rise(clock: DeviceClock, from: i128, to: i128) {
  require clock.never_goes_back(), from <= to
  decreases to - from
  claim clock.reading(from) <= clock.reading(to)

  if from < to { readings_rise(clock, from, to - 1) }
}
