// Proves that comparing floors and ceilings in pairs is enough. If every pair leaves room, the
// lowest curve that clears the floors also clears the ceilings, and it's an allowed clock.
part of envelope

// A scaled offset at some time.
pub spec data Point { time: Int, offset: Int }

spec fn floor_point(one: Exchange, tolerance: Int) -> Point {
  time = one.reference_receive
  Point { time, offset: (one.device_send - tolerance - time) * scale }
}

spec fn ceiling_height(one: Exchange, tolerance: Int) -> Int {
  (one.device_receive + tolerance - one.reference_send) * scale
}

// The least that a clock can be ahead at this time, if it passes through the point.
spec fn Point.least_at(self, time: Int, central: Int, limits: Limits) -> Int {
  if time >= @time {
    @offset + limits.least_drift(central) * (time - @time)
  } else {
    @offset + limits.most_drift(central) * (time - @time)
  }
}

// The least that it can be if it clears every floor too.
spec fn lowest_at(
  time: Int,
  point: Point,
  central: Int,
  exchanges: [Exchange],
  limits: Limits,
) -> Int {
  claim result >= point.least_at(time, central, limits)
  claim every one in exchanges {
    result >= floor_point(one, limits.tolerance).least_at(time, central, limits)
  }

  claim result == point.least_at(time, central, limits) or any one in exchanges {
    result == floor_point(one, limits.tolerance).least_at(time, central, limits)
  }

  last = exchanges.last() else return point.least_at(time, central, limits)
  max(
    lowest_at(time, point, central, exchanges[..exchanges.size - 1], limits),
    floor_point(last, limits.tolerance).least_at(time, central, limits),
  )
}

proof fn lowest_drifts_within(
  time: Int,
  point: Point,
  central: Int,
  exchanges: [Exchange],
  limits: Limits,
) {
  require -limits.max_drift <= central <= limits.max_drift

  spec drift = lowest_at(time + 1, point, central, exchanges, limits)
    - lowest_at(time, point, central, exchanges, limits)
  claim limits.least_drift(central) <= drift <= limits.most_drift(central)
  claim if time >= Int.max_value() and time >= point.time { drift == limits.least_drift(central) }
  claim if time < Int.min_value() and time < point.time { drift == limits.most_drift(central) }

  if exchanges.last() is some(last) {
    lowest_drifts_within(time, point, central, exchanges[..exchanges.size - 1], limits)
  }
}

pub spec fn lowest_clock(
  point: Point,
  central: Int,
  exchanges: [Exchange],
  limits: Limits,
) -> DeviceClock {
  opaque
  times = range_list(i128.min_value(), i128.max_value() + 2)
  DeviceClock {
    central,
    offsets: times.map(time => lowest_at(time, point, central, exchanges, limits)),
  }
}

proof fn lowest_clock_at(
  time: Int,
  point: Point,
  central: Int,
  exchanges: [Exchange],
  limits: Limits,
) {
  require i128.min_value() <= time <= i128.max_value() + 1
  claim lowest_clock(point, central, exchanges, limits).offset(time)
    == lowest_at(time, point, central, exchanges, limits)
  claim lowest_clock(point, central, exchanges, limits).central == central
}

pub spec fn Point.is_under_ceilings(
  self,
  central: Int,
  exchanges: [Exchange],
  limits: Limits,
) -> Bool {
  every one in exchanges {
    @least_at(one.reference_send, central, limits) <= ceiling_height(one, limits.tolerance)
  }
}

pub spec fn Point.is_over_floors(
  self,
  central: Int,
  exchanges: [Exchange],
  limits: Limits,
) -> Bool {
  every one in exchanges {
    floor_point(one, limits.tolerance).least_at(@time, central, limits) <= @offset
  }
}

proof fn floors_are_under_ceilings(central: Int, exchanges: [Exchange], limits: Limits) {
  require leaves_room(central, exchanges, limits)
  claim every one in exchanges {
    floor_point(one, limits.tolerance).is_under_ceilings(central, exchanges, limits)
  }
}

pub proof fn lowest_clock_explains(
  point: Point,
  central: Int,
  exchanges: [Exchange],
  limits: Limits,
) {
  require leaves_room(central, exchanges, limits),
    point.is_under_ceilings(central, exchanges, limits)
  require Int.min_value() <= point.time <= Int.max_value()

  spec clock = lowest_clock(point, central, exchanges, limits)
  claim clock.explains(exchanges, limits) and clock.central == central
  claim if point.is_over_floors(central, exchanges, limits) {
    clock.offset(point.time) == point.offset
  }

  // It has both of its extreme drifts at some time.
  claim clock.drift(Int.max_value()) == limits.least_drift(central)
  claim clock.drift(Int.min_value() - 1) == limits.most_drift(central)

  prove every time: i128 {
    limits.least_drift(central) <= clock.drift(time) <= limits.most_drift(central)
      and (if time == Int.max_value() { clock.drift(time) == limits.least_drift(central) })
      and (if time == Int.min_value() - 1 { clock.drift(time) == limits.most_drift(central) })
  } by {
    lowest_drifts_within(time, point, central, exchanges, limits)
  }

  floors_are_under_ceilings(central, exchanges, limits)
  prove every one in exchanges { clock.allows(one, limits.tolerance) } by {
    lowest_clock_at(one.reference_receive, point, central, exchanges, limits)
    lowest_clock_at(one.reference_send, point, central, exchanges, limits)
  }
}

pub spec fn some_clock(central: Int, exchanges: [Exchange], limits: Limits) -> DeviceClock {
  lowest_clock(first_floor(exchanges, limits), central, exchanges, limits)
}

spec fn first_floor(exchanges: [Exchange], limits: Limits) -> Point {
  if exchanges.first() is some(one) {
    floor_point(one, limits.tolerance)
  } else {
    Point { time: 0, offset: 0 }
  }
}

// A central drift that leaves room has a clock, with both of its extreme drifts at some time.
pub proof fn some_clock_explains(central: Int, exchanges: [Exchange], limits: Limits) {
  require leaves_room(central, exchanges, limits)

  spec clock = some_clock(central, exchanges, limits)
  claim clock.explains(exchanges, limits) and clock.central == central
  claim clock.drift(Int.max_value()) == limits.least_drift(central)
  claim clock.drift(Int.min_value() - 1) == limits.most_drift(central)

  lowest_clock_explains(first_floor(exchanges, limits), central, exchanges, limits)
}

// A clock's slowest drift is slow enough for the exchanges that it allows, and its fastest is fast
// enough.
pub proof fn clock_has_room(
  clock: DeviceClock,
  slowest: Int,
  fastest: Int,
  exchanges: [Exchange],
  tolerance: Int,
) {
  require clock.drifts_within(slowest, fastest), clock.allows_all(exchanges, tolerance)
  claim has_room(:fastest, slowest, exchanges, tolerance)
    and has_room(:slowest, fastest, exchanges, tolerance)

  prove every request in exchanges {
    every reply in exchanges {
      (if reply.reference_send >= request.reference_receive {
        room(request, reply, slowest, tolerance) >= 0
      })
        and if reply.reference_send <= request.reference_receive {
          room(request, reply, fastest, tolerance) >= 0
        }
    }
  } by {
    gain_is_within(clock, slowest, fastest, request.reference_receive, reply.reference_send)
  }
}

pub proof fn room_is_all_it_takes(exchanges: [Exchange], limits: Limits) {
  claim every clock: DeviceClock {
    if clock.explains(exchanges, limits) { leaves_room(clock.central, exchanges, limits) }
  } by {
    clock_has_room(
      clock,
      limits.least_drift(clock.central),
      limits.most_drift(clock.central),
      exchanges,
      limits.tolerance,
    )
  }

  claim every central: Drift {
    if leaves_room(central, exchanges, limits) { has_allowed_clock(exchanges, limits) }
  } by {
    some_clock_explains(central, exchanges, limits)
  }
}

proof fn demands_decide(demanded: Drifts?, exchanges: [Exchange], limits: Limits) {
  require are_demanded(demanded, exchanges, limits.max_drift, limits.tolerance)
  claim has_allowed_clock(exchanges, limits)
    == (demanded is some(drifts)
      and drifts.slowest - drifts.fastest <= 2 * limits.wander + limits.leeway)

  room_is_all_it_takes(exchanges, limits)
  if demanded is some(drifts)
      and drifts.slowest - drifts.fastest <= 2 * limits.wander + limits.leeway {
    prove leaves_room(min(drifts.fastest + limits.wander, limits.max_drift), exchanges, limits)
  }
}

proof fn demands_reach(demanded: Drifts, exchanges: [Exchange], limits: Limits) {
  require are_demanded(demanded, exchanges, limits.max_drift, limits.tolerance)
  claim every clock: DeviceClock {
    if clock.wanders_within(limits) and clock.allows_all(exchanges, limits.tolerance) {
      demanded.fastest >= min(clock.central - limits.wander, limits.max_drift)
        and demanded.slowest
          <= max(clock.central + limits.wander + limits.leeway, -limits.max_drift)
    }
  } by {
    spec (low, high) =
      (clock.central - limits.wander, clock.central + limits.wander + limits.leeway)
    clock_has_room(clock, low, high, exchanges, limits.tolerance)

    // A drift past the limit has room, so the limit does.
    room_grows_inward(:fastest, low, min(low, limits.max_drift), exchanges, limits.tolerance)
    room_grows_inward(:slowest, high, max(high, -limits.max_drift), exchanges, limits.tolerance)
  }
}
