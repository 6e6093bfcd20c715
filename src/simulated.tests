// Makes the exchanges of a clock whose true offset and drift are known.
import random
import ./envelope { Limits, ppm }
import ./exchange { Exchange }
import ./seconds { second }

pub const millisecond = 1_000_000
pub const minute = 60 * second
pub const start = 1_700_000_000 * second

// A simulated clock drops fractions of a nanosecond, which the tolerance allows for.
pub const limits = Limits { max_drift: 500 * ppm, tolerance: 2 }

pub type DriftPpb = Int where -500_000 <= it <= 500_000
pub type OffsetSeconds = Int where -2_000_000_000 <= it <= 2_000_000_000

pub data TrueClock { offset: Int = 0, drift_ppb: Int = 0 }  // The offset is the one at `start`.

pub fn TrueClock.offset_at(self, time: Int) -> Int {
  @offset + Int((i128(time - start) * @drift_ppb).floor_div(second))
}

// An exchange whose request reaches the reference at `time`.
pub fn TrueClock.exchange(self, time: Int, outbound: Int, back: Int, hold: Int = 0) -> Exchange {
  (sent, received) = (time - outbound, time + hold + back)
  Exchange {
    line: 0,
    device_send: sent + @offset_at(sent),
    reference_receive: time,
    reference_send: time + hold,
    device_receive: received + @offset_at(received),
  }
}

// One exchange in each of those minutes after `start`, with 10 ms for each trip.
pub fn TrueClock.each_minute(self, from: Int, until: Int) -> List<Exchange> {
  List.filled_by(until - from, at => {
    @exchange(start + (from + at) * minute, 10 * millisecond, 10 * millisecond)
  })
}

// Anything from no time to a quarter of an hour, with each order of magnitude as likely.
fn any_wait(edit rng: random.Rng) -> Int { rng.below(10.pow(rng.below(13))) }

// Exchanges at uneven times, which may tie or overlap, over a wildly uneven network.
pub fn TrueClock.over_bad_network(self, count: Int, seed: Int) -> List<Exchange> {
  var rng = random.new(seed), time = start, exchanges = List<Exchange>()
  for _ in 0..count {
    time += any_wait(edit rng)
    (outbound, back, hold) = (any_wait(edit rng), any_wait(edit rng), any_wait(edit rng))
    exchanges.push(@exchange(time, outbound, back, hold))
  }

  exchanges
}
