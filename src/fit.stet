// A clock's offset and drift, each with an uncertainty that covers every possible delay.
import ./division { ceil_div }
import ./envelope { Drift, Drifts, Limits, DeviceClock, Offsets, ppb, scale }
import ./exchange { Exchange }
import ./regression

// The units of a fit. They're the last digits that are printed, so nothing is rounded afterward.
pub const microsecond = 1000
const scaled_microsecond = i128(scale) * microsecond

pub data Estimate { value: i128, uncertainty: i128 }

// What some exchanges say of a clock, unrounded. Its offset at any time is worked out from this.
pub data Basis {
  limits: Limits,    // the device's, but without the leeway unless these exchanges need it
  centrals: Drifts,  // the least and the most that its central drift can be
  central: Drift,    // the best guess at it
} where centrals.slowest <= central <= centrals.fastest

pub data Fit {
  at: Int,                // the time of the reference's last reply
  offset: Estimate,       // how many microseconds the device was ahead then
  drift: Estimate?,       // in parts per billion, or none if the exchanges were all at one moment
  best_round_trip: i128,  // in nanoseconds
  // The drift's uncertainty stops at the limit, and not where the exchanges rule a drift out.
  may_be_over_limit: Bool,
  basis: Basis,  // what the estimates were taken from
}

// What each estimate's last digit is worth: a microsecond, and a part per billion. The claims have
// their own figures for these, so that a slip in the code's units can't change the claims too.
const offset_digit_nanos = 1000
const offset_digit = i128(scale) * offset_digit_nanos
const drift_digit = scale / 1_000_000_000

spec fn Estimate.covers(self, truth: Int, unit: Int) -> Bool {
  (@value - @uncertainty) * unit <= truth <= (@value + @uncertainty) * unit
}

spec fn Estimate.covers_drifts(self, clock: DeviceClock) -> Bool {
  every time: i128 { @covers(clock.drift(time), drift_digit) }
}

spec fn Estimate.error(self, truth: Int, unit: Int) -> Int {
  max(truth - @value * unit, @value * unit - truth)
}

spec fn Estimate.needs_all(self, truth: Int, unit: Int) -> Bool {
  @error(truth, unit) > (@uncertainty - 1) * unit
}

// Any clock that could have produced the exchanges, with any delays, has its offset at `time`
// within the uncertainty, wherever it has strayed to from its curve.
pub spec fn Estimate.is_honest_at(self, time: Int, exchanges: [Exchange], limits: Limits) -> Bool {
  every clock: DeviceClock {
    if clock.explains(exchanges, limits) {
      @covers(clock.offset(time) - limits.stray * scale, offset_digit)
        and @covers(clock.offset(time) + limits.stray * scale, offset_digit)
    }
  }
}

// The offset's uncertainty is at least half of some exchange's round trip. This doesn't call
// `round_trip`, so that a slip there can't change the rule too.
spec fn Estimate.respects_round_trip(self, exchanges: [Exchange]) -> Bool {
  any one in exchanges {
    (one.device_receive - one.device_send) - (one.reference_send - one.reference_receive)
      <= 2 * offset_digit_nanos * @uncertainty
  }
}

// The offset's uncertainty is at least half the fastest round trip. With one less in its last
// digit, it would be under that, or would miss one of those clocks.
pub spec fn Estimate.is_tight_at(self, time: Int, exchanges: [Exchange], limits: Limits) -> Bool {
  @respects_round_trip(exchanges)
    and ((every one in exchanges {
      one.round_trip() > 2 * offset_digit_nanos * (@uncertainty - 1)
    })
      or any clock: DeviceClock {
        clock.explains(exchanges, limits)
          and (@needs_all(clock.offset(time) - limits.stray * scale, offset_digit)
            or @needs_all(clock.offset(time) + limits.stray * scale, offset_digit))
      })
}

// To its last digit, it's midway between the least and the most that an allowed clock with the
// estimated central drift could be ahead, and such a clock could be just that far ahead.
pub spec fn Estimate.is_midway_at(self, time: Int, exchanges: [Exchange], basis: Basis) -> Bool {
  central = Drifts { slowest: basis.central, fastest: basis.central }
  any offsets: Offsets {
    offsets.are_extremes(time, central, exchanges, basis.limits)
      and 2 * @error((offsets.least + offsets.most) / 2, offset_digit) <= offset_digit
      and envelope.is_reached(
        (offsets.least + offsets.most) / 2,
        time,
        basis.central,
        exchanges,
        basis.limits,
      )
  }
}

// Each of those clocks is within both uncertainties, with its drift at every moment.
spec fn Fit.is_honest(self, exchanges: [Exchange], limits: Limits) -> Bool {
  @offset.is_honest_at(@at, exchanges, limits) and every clock: DeviceClock {
    if clock.explains(exchanges, limits) and @drift is some(drift) { drift.covers_drifts(clock) }
  }
}

// Neither uncertainty is wider than it has to be.
spec fn Fit.is_tight(self, exchanges: [Exchange], limits: Limits) -> Bool {
  @offset.is_tight_at(@at, exchanges, limits)
    and if @drift is some(drift) {
      any clock: DeviceClock {
        clock.explains(exchanges, limits)
          and any time: i128 { drift.needs_all(clock.drift(time), drift_digit) }
      }
    }
}

// The estimate is one of those clocks, to within its last digit. So however badly some exchanges
// are delayed, they can't drag it anywhere that the others rule out.
spec fn Fit.is_possible(self, exchanges: [Exchange], limits: Limits) -> Bool {
  any clock: DeviceClock {
    clock.explains(exchanges, limits)
      and @offset.error(clock.offset(@at), offset_digit) < offset_digit
      and if @drift is some(drift) { drift.error(clock.central, drift_digit) < drift_digit }
  }
}

// A fit with a drift is flagged just when a clock that's at exactly the limit at some moment,
// gaining or losing, could have produced the exchanges.
spec fn Fit.flags_limit(self, exchanges: [Exchange], limits: Limits) -> Bool {
  @may_be_over_limit
    == (@drift is not none and any clock: DeviceClock {
      clock.explains(exchanges, limits)
        and any time: i128 { clock.drift(time).abs() == limits.max_drift }
    })
}

// However fast the clock really drifts, a drift that isn't flagged is within its uncertainty.
spec fn Fit.hides_no_drift(self, exchanges: [Exchange], limits: Limits) -> Bool {
  every clock: DeviceClock {
    if clock.wanders_within(limits)
        and clock.allows_all(exchanges, limits.tolerance)
        and @drift is some(drift) {
      @may_be_over_limit
        or (clock.drifts_within(1 - limits.max_drift, limits.max_drift - 1)
          and drift.covers_drifts(clock))
    }
  }
}

// The offset is the one at the last reply, and the round trip is the fastest. There's a drift
// unless the reference gave every exchange the same timestamps.
pub spec fn Fit.describes(self, exchanges: [Exchange]) -> Bool {
  has_two_moments = any a in exchanges {
    any b in exchanges {
      a.reference_receive != b.reference_receive or a.reference_send != b.reference_send
    }
  }

  exchange.is_last_reply(@at, exchanges)
    and (@drift is not none) == has_two_moments
    and (any one in exchanges { one.round_trip() == @best_round_trip })
    and every one in exchanges { one.round_trip() >= @best_round_trip }
}

// The row's offset and drift are those of its basis, so asking that about `at` gives the same.
pub spec fn Fit.matches_basis(self, exchanges: [Exchange], limits: Limits) -> Bool {
  exchanges.size > 0
    and @basis.limits == limits
    and @basis.has_all_centrals(exchanges)
    and @offset == @basis.offset_at(@at, exchanges)
    and if @drift is some(drift) { drift.error(@basis.central, drift_digit) < drift_digit }
}

// All that's proved of a fit.
pub spec fn Fit.is_right(self, exchanges: [Exchange], limits: Limits) -> Bool {
  @describes(exchanges)
    and @is_honest(exchanges, limits)
    and @is_tight(exchanges, limits)
    and @is_possible(exchanges, limits)
    and @flags_limit(exchanges, limits)
    and @hides_no_drift(exchanges, limits)
    and @matches_basis(exchanges, limits)
}

fn is_one_moment(exchanges: [Exchange]) -> Bool {
  exchanges.all(one => {
    one.reference_receive == exchanges[0].reference_receive
      and one.reference_send == exchanges[0].reference_send
  })
}

fn fastest_round_trip(exchanges: [Exchange]) -> i128 {
  require not exchanges.is_empty()
  claim any one in exchanges { one.round_trip() == result }
  claim every one in exchanges { one.round_trip() >= result }

  (exchanges.min_by(one => one.round_trip()) else panic("there are exchanges")).round_trip()
}

// Rounds `best` to whole units, and then reaches from there to both `low` and `high`.
fn covering(best: i128, low: i128, high: i128, unit: i128) -> Estimate {
  require unit > 0
  claim (result.value - result.uncertainty) * unit <= low
  claim (result.value + result.uncertainty) * unit >= high
  claim 2 * result.error(best, unit) <= unit
  claim result.needs_all(low, unit) or result.needs_all(high, unit)

  value = (best + unit / 2).floor_div(unit)
  Estimate { value, uncertainty: max(value - low.floor_div(unit), ceil_div(high, unit) - value) }
}

// It has just the central drifts that the exchanges leave room for.
pub spec fn Basis.has_all_centrals(self, exchanges: [Exchange]) -> Bool {
  every central: Drift {
    envelope.leaves_room(central, exchanges, @limits)
      == (@centrals.slowest <= central <= @centrals.fastest)
  }
}

// How many microseconds the device was ahead at `time`, if it didn't step between the exchanges and
// then. They must be the ones that were fitted.
pub fn Basis.offset_at(self, time: Int, exchanges: [Exchange]) -> Estimate {
  require not exchanges.is_empty()
  claim if @has_all_centrals(exchanges) { result.is_honest_at(time, exchanges, @limits) }
  claim if @has_all_centrals(exchanges) { result.is_tight_at(time, exchanges, @limits) }
  claim if @has_all_centrals(exchanges) { result.is_midway_at(time, exchanges, self) }

  proof envelope.room_is_all_it_takes(exchanges, @limits)
  all = envelope.offsets_at(time, @centrals, exchanges, @limits)
  likely =
    envelope.offsets_at(time, Drifts { slowest: @central, fastest: @central }, exchanges, @limits)

  // Those are the curves, and the clock itself may be off its curve at that moment.
  stray = i128(@limits.stray) * scale
  midway = (likely.least + likely.most) / 2
  var offset = covering(midway, all.least - stray, all.most + stray, scaled_microsecond)

  // One exchange's quick request and another's quick reply can pin the offset tighter than any
  // one round trip does. The spec doesn't let the report say so.
  offset.uncertainty =
    max(offset.uncertainty, ceil_div(fastest_round_trip(exchanges), 2 * microsecond))
  offset
}

// Fits with just these limits, whether or not their leeway is needed.
fn fit_within(exchanges: [Exchange], limits: Limits) -> Fit? {
  require not exchanges.is_empty()
  claim (result is not none) == envelope.has_allowed_clock(exchanges, limits)
  claim if result is some(fitted) { fitted.is_right(exchanges, limits) }

  proof envelope.room_is_all_it_takes(exchanges, limits)
  centrals = try envelope.central_drifts(exchanges, limits)
  Drifts { slowest, fastest } = centrals

  // The regression doesn't know that a message can't arrive before it's sent. If its slope breaks
  // that rule, the nearest that doesn't is closer to the truth.
  proposed = regression.drift(exchanges, limits.tolerance)
    .map(slope => (slope * F64(scale)).to_int_clamped(slowest, fastest))
  drift = proposed else (slowest + fastest) / 2

  basis = Basis { limits, centrals, central: drift }
  at = exchange.last_reply(exchanges)

  // The drift itself may be further out than any central drift.
  proof envelope.some_clock_explains(slowest, exchanges, limits)
  proof envelope.some_clock_explains(fastest, exchanges, limits)
  (least, most) = (limits.around(slowest).slowest, limits.around(fastest).fastest)
  has_drift = not is_one_moment(exchanges)
  Fit {
    at,
    offset: basis.offset_at(at, exchanges),
    drift: if has_drift { covering(drift, least, most, ppb) } else { none },
    best_round_trip: fastest_round_trip(exchanges),
    may_be_over_limit: has_drift and (least == -limits.max_drift or most == limits.max_drift),
    basis,
  }
}

// Returns none if no allowed clock explains the exchanges. They must be in the order that the
// reference received them.
pub fn fit(exchanges: [Exchange], limits: Limits) -> Fit? {
  require not exchanges.is_empty()
  claim (result is not none) == envelope.has_allowed_clock(exchanges, limits)
  claim if result is some(fitted) { fitted.is_right(exchanges, limits.needed_for(exchanges)) }

  // The leeway would round some uncertainties up a whole digit, so it's only used if it's needed.
  strict = limits.without_leeway()
  if fit_within(exchanges, strict) is some(fitted) { return fitted }
  if strict == limits { none } else { fit_within(exchanges, limits) }
}
