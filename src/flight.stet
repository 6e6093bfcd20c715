// When an exchange was under way, by the reference's clock.
//
// The log only has the device's own readings of when it sent and received. To turn one into the
// reference's time takes a *known* exchange, which the clock that gave the reading allows. That can
// be the same exchange, unless the clock went back while it was under way.
import ./envelope { Limits, DeviceClock, Tolerance, scale }
import ./exchange { Exchange }

pub spec fn shows(clock: DeviceClock, stamp: Int, time: Int, tolerance: Int) -> Bool {
  (stamp * scale - clock.reading(time)).abs() <= tolerance * scale
}

// A clock has to run at half speed or more, since one that stops could hide any delay.
spec fn is_within_limit(clock: DeviceClock, limits: Limits) -> Bool {
  clock.drifts_within(max(-limits.max_drift, -scale / 2), limits.max_drift)
}

// A clock that allows the known exchange could have given this timestamp at this time.
pub spec fn may_show(stamp: Int, time: Int, known: Exchange, limits: Limits) -> Bool {
  any clock: DeviceClock {
    is_within_limit(clock, limits)
      and clock.allows(known, limits.tolerance)
      and shows(clock, stamp, time, limits.tolerance)
  }
}

pub spec fn is_shown_after(stamp: Int, bound: Int, known: Exchange, limits: Limits) -> Bool {
  every time: Int {
    if may_show(stamp, time, known, limits) { time > bound }
  }
}

pub spec fn is_shown_before(stamp: Int, bound: Int, known: Exchange, limits: Limits) -> Bool {
  every time: Int {
    if may_show(stamp, time, known, limits) { time < bound }
  }
}

// From one time to the other, the clock gains at least `counted`, less both timestamps' tolerance.
spec fn counts(clock: DeviceClock, from: Int, to: Int, counted: Int, limits: Limits) -> Bool {
  is_within_limit(clock, limits)
    and clock.reading(to) - clock.reading(from) >= (counted - 2 * limits.tolerance) * scale
}

// The least time between two timestamps that differ by `counted`, which may be negative.
fn least_time(counted: i128, limits: Limits) -> i128 {
  claim every clock: DeviceClock {
    every from: Int {
      every to: Int {
        if counts(clock, from, to, counted, limits) { to - from >= result }
      }
    }
  } by {
    envelope.gain_is_within(clock, max(-limits.max_drift, -scale / 2), limits.max_drift, from, to)
  }

  surely_counted = counted - 2 * i128(limits.tolerance)
  drift = if surely_counted >= 0 { limits.max_drift } else { max(-limits.max_drift, -scale / 2) }
  (surely_counted * scale).floor_div(scale + drift)
}

// The earliest that the device can have given this timestamp.
pub fn earliest(stamp: Int, known: Exchange, limits: Limits) -> i128 {
  claim is_shown_after(stamp, result - 1, known, limits)

  known.reference_send + least_time(i128(stamp) - known.device_receive, limits)
}

// The latest that it can have.
pub fn latest(stamp: Int, known: Exchange, limits: Limits) -> i128 {
  claim is_shown_before(stamp, result + 1, known, limits)

  known.reference_receive - least_time(i128(known.device_send) - stamp, limits)
}

// If a clock jumps forward during an exchange, its curves before and after both allow that
// exchange. So the exchange itself shows when it was under way, however large the jump.
pub proof fn forward_step_hides_no_delay(
  before: DeviceClock,
  after: DeviceClock,
  exchange: Exchange,
  tolerance: Tolerance,
  sent: i128,
  received: i128,
) {
  require before.never_goes_back(), after.never_goes_back()
  require sent <= exchange.reference_receive, exchange.reference_send <= received
  require shows(before, exchange.device_send, sent, tolerance)
  require shows(after, exchange.device_receive, received, tolerance)
  require before.reading(sent) <= after.reading(sent)
  require before.reading(received) <= after.reading(received)
  claim before.allows(exchange, tolerance) and after.allows(exchange, tolerance)

  envelope.readings_rise(before, sent, exchange.reference_receive)
  envelope.readings_rise(after, sent, exchange.reference_receive)
  envelope.readings_rise(before, exchange.reference_send, received)
  envelope.readings_rise(after, exchange.reference_send, received)
}
