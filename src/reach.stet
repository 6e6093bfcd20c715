// How far behind and ahead an allowed clock can be at one time.
part of envelope

// Scaled offsets.
pub data Offsets { least: i128, most: i128 }

// What a request's floor leaves of the offset at `time`, or a reply's ceiling negated. A clock gets
// furthest from either by keeping one of its extreme drifts all the way.
fn Leg.pressure_at(self, time: Int, one: Exchange, drifts: Drifts, tolerance: Tolerance) -> i128 {
  drift = if @presses_on_faster(time, one) { drifts.slowest } else { drifts.fastest }
  gain = drift * (i128(time) - @time(one))
  match self {
    :request => @pressure(one, 0, tolerance) + gain
    :reply => @pressure(one, 0, tolerance) - gain
  }
}

// An earlier floor or a later ceiling leaves a faster clock less room at `time`. A later floor or
// an earlier ceiling leaves a slower one less.
fn Leg.presses_on_faster(self, time: Int, one: Exchange) -> Bool {
  (@time(one) <= time) == (self == :request)
}

// The exchange that presses the most at `time` on a clock with these drifts.
fn Leg.tightest_at(
  self,
  time: Int,
  exchanges: [Exchange],
  drifts: Drifts,
  tolerance: Tolerance,
) -> Exchange {
  require not exchanges.is_empty()

  exchanges.max_by(one => @pressure_at(time, one, drifts, tolerance))
    else panic("there are exchanges")
}

// The least that this leg presses at `time`, with any of the central drifts.
//
// Between two exchanges, that can be with a drift in the middle of the range. The tightest exchange
// at one drift rules out all those on one side of it, so this is a binary search. It starts at the
// end that's the answer if no exchange is later than `time`, and then takes only one round.
fn Leg.least_pressure(
  self,
  time: Int,
  centrals: Drifts,
  exchanges: [Exchange],
  limits: Limits,
) -> i128 {
  require not exchanges.is_empty(), centrals.slowest <= centrals.fastest

  var low: Int = centrals.slowest, high: Int = centrals.fastest
  var central: Drift = if self == :request { centrals.slowest } else { centrals.fastest }
  var least = i128.max_value()
  loop {
    drifts = limits.around(central)
    tightest = @tightest_at(time, exchanges, drifts, limits.tolerance)
    least = min(least, @pressure_at(time, tightest, drifts, limits.tolerance))
    if @presses_on_faster(time, tightest) { high = central - 1 } else { low = central + 1 }
    if low > high { return least }
    central = low + (high - low) / 2
  }
}

// The least and the most that an allowed clock can be ahead at `time`, if its central drift is in
// this range, all of which leaves room.
pub fn offsets_at(time: Int, centrals: Drifts, exchanges: [Exchange], limits: Limits) -> Offsets {
  require not exchanges.is_empty(), centrals.slowest <= centrals.fastest

  Offsets {
    least: Leg.request.least_pressure(time, centrals, exchanges, limits),
    most: -Leg.reply.least_pressure(time, centrals, exchanges, limits),
  }
}
