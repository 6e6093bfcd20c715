// Makes the exchanges of a clock whose true offset and drift are known.
import random
import ./envelope { Limits, ppb, ppm }
import ./exchange { Exchange }
import ./seconds { second }

pub const millisecond = 1_000_000
pub const minute = 60 * second
pub const start = 1_700_000_000 * second

// A simulated clock drops fractions of a nanosecond, which the tolerance allows for.
pub const limits = Limits { max_drift: 500 * ppm, tolerance: 2 }

// These allow for no rounding at all, so a test's figures can be worked out by hand.
pub const exact = Limits { ..limits, tolerance: 0 }

pub type DriftPpb = Int where -500_000 <= it <= 500_000
pub type WanderPpb = Int where 0 <= it <= 1_000_000
pub type OffsetSeconds = Int where -2_000_000_000 <= it <= 2_000_000_000

pub fn limits_with(wander_ppb: WanderPpb) -> Limits {
  Limits { ..limits, wander: wander_ppb * ppb }
}

// From this time on, the clock has this drift.
pub data Bend { at: Int, drift_ppb: Int }

pub data TrueClock {
  offset: Int = 0,         // at `start`
  drift_ppb: Int = 0,      // until the first bend
  bends: List<Bend> = [],  // in order, from `start` on
}

pub fn TrueClock.offset_at(self, time: Int) -> Int {
  var gained = i128(0), latest = Bend { at: start, drift_ppb: @drift_ppb }
  for bend in @bends {
    if bend.at > time { break }
    gained += i128(bend.at - latest.at) * latest.drift_ppb
    latest = bend
  }

  @offset + Int((gained + i128(time - latest.at) * latest.drift_ppb).floor_div(second))
}

// Every drift that it has at some moment from one time to the other.
pub fn TrueClock.drifts_ppb(self, from: Int, to: Int) -> List<Int> {
  first = @bends.last_where(bend => bend.at <= from)?.drift_ppb else @drift_ppb
  [first] + @bends.filter(bend => from < bend.at <= to).map(bend => bend.drift_ppb)
}

// An exchange whose request reaches the reference at `time`.
pub fn TrueClock.exchange(self, time: Int, outbound: Int, back: Int, hold: Int = 0) -> Exchange {
  (sent, received) = (time - outbound, time + hold + back)
  Exchange {
    line: 0,
    device_send: sent + @offset_at(sent),
    reference_receive: time,
    reference_send: time + hold,
    device_receive: received + @offset_at(received),
  }
}

// One exchange in each of those minutes after `start`, with 10 ms for each trip.
pub fn TrueClock.each_minute(self, from: Int, until: Int) -> List<Exchange> {
  List.filled_by(until - from, at => {
    @exchange(start + (from + at) * minute, 10 * millisecond, 10 * millisecond)
  })
}

// Anything from no time to a quarter of an hour, with each order of magnitude as likely.
fn any_wait(edit rng: random.Rng) -> Int { rng.below(10.pow(rng.below(13))) }

// An allowed clock, which bends at uneven times, and mostly as far as it may.
pub fn wandering(central_ppb: DriftPpb, wander_ppb: WanderPpb, seed: Int) -> TrueClock {
  (slowest, fastest) =
    (max(central_ppb - wander_ppb, -500_000), min(central_ppb + wander_ppb, 500_000))
  var rng = random.new(~seed), at = start, clock = TrueClock { drift_ppb: central_ppb }
  for _ in 0..40 {
    at += any_wait(edit rng)
    drift_ppb = [slowest, fastest, slowest + rng.below(fastest - slowest + 1)][rng.below(3)]
    clock.bends.push(Bend { at, drift_ppb })
  }

  clock
}

// Exchanges at uneven times, which may tie or overlap, over a wildly uneven network.
pub fn TrueClock.over_bad_network(self, count: Int, seed: Int) -> List<Exchange> {
  var rng = random.new(seed), time = start, exchanges = List<Exchange>()
  for _ in 0..count {
    time += any_wait(edit rng)
    (outbound, back, hold) = (any_wait(edit rng), any_wait(edit rng), any_wait(edit rng))
    exchanges.push(@exchange(time, outbound, back, hold))
  }

  exchanges
}
