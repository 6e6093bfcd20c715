// How far behind and ahead an allowed clock can be at one time.
part of envelope

// Scaled offsets.
pub data Offsets { least: i128, most: i128 }

// What a request's floor leaves of the offset at `time`, or a reply's ceiling negated. A clock gets
// furthest from either by keeping one of its extreme drifts all the way.
fn Leg.pressure_at(self, time: Int, one: Exchange, drifts: Drifts, tolerance: Tolerance) -> i128 {
  drift = if @presses_on_faster(time, one) { drifts.slowest } else { drifts.fastest }
  gain = drift * (i128(time) - @time(one))
  match self {
    :request => @pressure(one, 0, tolerance) + gain
    :reply => @pressure(one, 0, tolerance) - gain
  }
}

// An earlier floor or a later ceiling leaves a faster clock less room at `time`. A later floor or
// an earlier ceiling leaves a slower one less.
fn Leg.presses_on_faster(self, time: Int, one: Exchange) -> Bool {
  (@time(one) <= time) == (self == :request)
}

proof fn pressure_grows(
  leg: Leg,
  time: Int,
  one: Exchange,
  central: Drift,
  other: Drift,
  limits: Limits,
) {
  require if leg.presses_on_faster(time, one) { central <= other } else { other <= central }
  claim leg.pressure_at(time, one, limits.around(central), limits.tolerance)
    <= leg.pressure_at(time, one, limits.around(other), limits.tolerance)

  (near, far) = (limits.around(central), limits.around(other))
  spec run = (time - leg.time(one)).abs()
  if leg.presses_on_faster(time, one) {
    mul_monotonic(near.slowest, far.slowest, run)
  } else {
    mul_monotonic(far.fastest, near.fastest, run)
  }
}

// With this central drift, some exchange presses at least this much.
spec fn Leg.presses(
  self,
  amount: Int,
  time: Int,
  central: Drift,
  exchanges: [Exchange],
  limits: Limits,
) -> Bool {
  any one in exchanges {
    @pressure_at(time, one, limits.around(central), limits.tolerance) >= amount
  }
}

// The exchange that presses the most at `time` on a clock with these drifts.
fn Leg.tightest_at(
  self,
  time: Int,
  exchanges: [Exchange],
  drifts: Drifts,
  tolerance: Tolerance,
) -> Exchange {
  require not exchanges.is_empty()
  claim exchanges.has(result)
  claim every one in exchanges {
    @pressure_at(time, one, drifts, tolerance) <= @pressure_at(time, result, drifts, tolerance)
  }

  exchanges.max_by(one => @pressure_at(time, one, drifts, tolerance))
    else panic("there are exchanges")
}

data Pressure { amount: i128, central: Drift }

// The least that this leg presses at `time`, with any of the central drifts.
//
// Between two exchanges, that can be with a drift in the middle of the range. The tightest exchange
// at one drift rules out all those on one side of it, so this is a binary search. It starts at the
// end that's the answer if no exchange is later than `time`, and then takes only one round.
fn Leg.least_pressure(
  self,
  time: Int,
  centrals: Drifts,
  exchanges: [Exchange],
  limits: Limits,
) -> Pressure {
  require not exchanges.is_empty(), centrals.slowest <= centrals.fastest
  claim centrals.slowest <= result.central <= centrals.fastest
  claim not @presses(result.amount + 1, time, result.central, exchanges, limits)
  claim every other: Drift {
    if centrals.slowest <= other <= centrals.fastest {
      @presses(result.amount, time, other, exchanges, limits)
    }
  }

  var low: Int = centrals.slowest, high: Int = centrals.fastest
  var central: Drift = if self == :request { centrals.slowest } else { centrals.fastest }
  var least = Pressure { amount: i128.max_value(), central }
  loop {
    invariant centrals.slowest <= low <= central <= high <= centrals.fastest
    invariant every other: Drift {
      if centrals.slowest <= other < low or high < other <= centrals.fastest {
        @presses(least.amount, time, other, exchanges, limits)
      }
    }

    decreases high - low

    drifts = limits.around(central)
    tightest = @tightest_at(time, exchanges, drifts, limits.tolerance)
    amount = @pressure_at(time, tightest, drifts, limits.tolerance)
    prove every other: Drift {
      if (if @presses_on_faster(time, tightest) { central <= other } else { other <= central }) {
        @presses(amount, time, other, exchanges, limits)
      }
    } by {
      pressure_grows(self, time, tightest, central, other, limits)
    }

    if amount < least.amount { least = Pressure { amount, central } }
    if @presses_on_faster(time, tightest) { high = central - 1 } else { low = central + 1 }
    if low > high { return least }
    central = low + (high - low) / 2
  }
}

// An allowed clock stays clear of each floor and ceiling, wherever it's carried to.
proof fn clock_is_pressed(clock: DeviceClock, time: Int, exchanges: [Exchange], limits: Limits) {
  require clock.explains(exchanges, limits), Int.min_value() <= time <= Int.max_value()

  spec drifts = limits.around(clock.central)
  claim every one in exchanges {
    Leg.request.pressure_at(time, one, drifts, limits.tolerance) <= clock.offset(time)
  } by {
    gain_is_within(clock, drifts.slowest, drifts.fastest, one.reference_receive, time)
  }

  claim every one in exchanges {
    Leg.reply.pressure_at(time, one, drifts, limits.tolerance) <= -clock.offset(time)
  } by {
    gain_is_within(clock, drifts.slowest, drifts.fastest, one.reference_send, time)
  }
}

// A floor and a ceiling that leave room between them leave it at every other time too.
proof fn pressures_leave_room(time: Int, central: Drift, exchanges: [Exchange], limits: Limits) {
  require leaves_room(central, exchanges, limits), Int.min_value() <= time <= Int.max_value()

  spec drifts = limits.around(central)
  claim every request in exchanges {
    every reply in exchanges {
      Leg.request.pressure_at(time, request, drifts, limits.tolerance)
          + Leg.reply.pressure_at(time, reply, drifts, limits.tolerance)
        <= 0
    }
  }

  some_clock_explains(central, exchanges, limits)
  clock_is_pressed(some_clock(central, exchanges, limits), time, exchanges, limits)
}

// An allowed clock with this central drift could be just this far ahead at `time`.
pub spec fn is_reached(
  offset: Int,
  time: Int,
  central: Int,
  exchanges: [Exchange],
  limits: Limits,
) -> Bool {
  any clock: DeviceClock {
    clock.explains(exchanges, limits) and clock.central == central and clock.offset(time) == offset
  }
}

proof fn unpressed_is_reached(
  offset: Int,
  time: Int,
  central: Drift,
  exchanges: [Exchange],
  limits: Limits,
) {
  require leaves_room(central, exchanges, limits), Int.min_value() <= time <= Int.max_value()
  require not Leg.request.presses(offset + 1, time, central, exchanges, limits)
  require not Leg.reply.presses(1 - offset, time, central, exchanges, limits)
  claim is_reached(offset, time, central, exchanges, limits)

  lowest_clock_explains(Point { time, offset }, central, exchanges, limits)
}

// Those are the least and the most of any allowed clock whose central drift is in the range.
pub spec fn Offsets.are_extremes(
  self,
  time: Int,
  centrals: Drifts,
  exchanges: [Exchange],
  limits: Limits,
) -> Bool {
  (every clock: DeviceClock {
    if clock.explains(exchanges, limits) and centrals.slowest <= clock.central <= centrals.fastest {
      @least <= clock.offset(time) <= @most
    }
  })
    and (any central: Drift {
      centrals.slowest <= central <= centrals.fastest
        and is_reached(@least, time, central, exchanges, limits)
    })
    and any central: Drift {
      centrals.slowest <= central <= centrals.fastest
        and is_reached(@most, time, central, exchanges, limits)
    }
}

// The least and the most that an allowed clock can be ahead at `time`, if its central drift is in
// this range.
pub fn offsets_at(time: Int, centrals: Drifts, exchanges: [Exchange], limits: Limits) -> Offsets {
  require not exchanges.is_empty(), centrals.slowest <= centrals.fastest

  spec have_room = every central: Drift {
    if centrals.slowest <= central <= centrals.fastest { leaves_room(central, exchanges, limits) }
  }

  claim if have_room { result.are_extremes(time, centrals, exchanges, limits) }
  claim if have_room and centrals.slowest == centrals.fastest {
    is_reached((result.least + result.most) / 2, time, centrals.slowest, exchanges, limits)
  }

  floor = Leg.request.least_pressure(time, centrals, exchanges, limits)
  ceiling = Leg.reply.least_pressure(time, centrals, exchanges, limits)
  (least, most) = (floor.amount, -ceiling.amount)
  prove every clock: DeviceClock {
    if clock.explains(exchanges, limits) and centrals.slowest <= clock.central <= centrals.fastest {
      least <= clock.offset(time) <= most
    }
  } by {
    clock_is_pressed(clock, time, exchanges, limits)
  }

  // Each end is clear of the other leg too, so a clock passes through it.
  prove if have_room { is_reached(least, time, floor.central, exchanges, limits) } by {
    pressures_leave_room(time, floor.central, exchanges, limits)
    unpressed_is_reached(least, time, floor.central, exchanges, limits)
  }

  prove if have_room { is_reached(most, time, ceiling.central, exchanges, limits) } by {
    pressures_leave_room(time, ceiling.central, exchanges, limits)

    // The reason is the same as for the least.
    unpressed_is_reached(most, time, ceiling.central, exchanges, limits)
  }

  Offsets { least, most }
}
