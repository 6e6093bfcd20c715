// Decides, for each device, what's fitted and what's refused.
import ./envelope { DeviceClock, Limits, MaxDrift, Tolerance, has_allowed_clock }
import ./exchange { Exchange }
import ./fit { Estimate, Fit }
import ./input { Device }
import ./marks { Mark }
import ./steps { Suspect }

pub data Refusal {
  suspects: List<Suspect>,
  wander: MaxDrift?,  // the least with which it would be fitted, if any would do
}

pub type Outcome = fitted(Fit) | refused(Refusal)

// Exchanges with no marked step between them.
pub data Stretch { exchanges: List<Exchange>, outcome: Outcome }

pub data Analysis {
  device: Text,
  limits: Limits,  // These decide what's refused. A fit's own may leave out the leeway.
  marks: List<Mark>,
  stretches: List<Stretch>,
  left_out: List<Exchange>,
}

pub fn Analysis.is_fitted(self) -> Bool {
  not @stretches.is_empty() and @stretches.all(stretch => stretch.outcome is :fitted(_))
}

// The position of the stretch that no mark separates from `time`, if there is one.
fn Analysis.find_stretch(self, time: Int) -> Size? {
  claim if result is some(at) { at < @stretches.size }
  claim every at, stretch in @stretches {
    if @has_own_gaps() {
      (result == at) == marks.is_beside(time, stretch.exchanges, @marks)
    }
  }

  gap = try marks.gap_around(time, @marks)
  @stretches.find_where(one => gap.has(one.exchanges[0].reference_receive))
}

// The exchange and the time are past the same end of the stretch, with no mark between them.
spec fn is_toward(one: Exchange, time: Int, stretch: [Exchange], marked: [Mark]) -> Bool {
  are_early = stretch.first() is some(first)
    and time < first.reference_receive
    and one.reference_receive < first.reference_receive
  are_late = every kept in stretch {
    time > kept.reference_send and one.reference_send > kept.reference_send
  }

  (are_early or are_late)
    and marks.is_unmarked_between(time, one.reference_receive, marked)
    and marks.is_unmarked_between(time, one.reference_send, marked)
}

// One allowed clock could have produced both the stretch and what was left out toward that time.
spec fn Analysis.may_carry(self, stretch: [Exchange], time: Int) -> Bool {
  any clock: DeviceClock {
    clock.explains(stretch, @limits) and every one in @left_out {
      if is_toward(one, time, stretch, @marks) { clock.allows(one, @limits.tolerance) }
    }
  }
}

// Whether a fitted stretch would be refused, with what was left out toward `time` put back.
fn Analysis.is_contradicted(self, stretch: [Exchange], time: Int) -> Bool {
  require not stretch.is_empty()
  claim if has_allowed_clock(stretch, @limits) { result == not @may_carry(stretch, time) }
  claim if exchange.is_last_reply(time, stretch) { not result }

  gap = marks.gap_around(time, @marks) else return false
  (from, to) = (stretch[0].reference_receive, exchange.last_reply(stretch))
  beyond = @left_out.filter(one => {
    gap.has(one.reference_receive)
      and gap.has(one.reference_send)
      and (max(time, one.reference_receive) < from or min(time, one.reference_send) > to)
  })

  // These are just the exchanges that `may_carry` asks a clock to allow.
  prove every one in @left_out { beyond.has(one) == is_toward(one, time, stretch, @marks) }
  not beyond.is_empty() and not envelope.is_explained(stretch + beyond, @limits)
}

// How many microseconds the device was ahead at `time`, by the fit that no mark separates from it.
// It's none if there's no such fit. One from across a mark would be wrong by the whole step. It's
// also none if the exchanges that were left out on that side of the fit contradict it.
//
// To contradict a fit is to get it refused, so that goes by the device's limits, leeway and all.
// The figures go by the fit's own limits, which may have no leeway, so that they match its row's.
pub fn Analysis.offset_at(self, time: Int) -> Estimate? {
  claim if @is_sound() and result is some(offset) {
    any stretch in @stretches {
      marks.is_beside(time, stretch.exchanges, @marks)
        and @may_carry(stretch.exchanges, time)
        and stretch.outcome is :fitted(line)
        and line.clocks.limits == @limits.needed_for(stretch.exchanges)
        and offset.is_honest_at(time, stretch.exchanges, line.clocks.limits)
        and offset.is_tight_at(time, stretch.exchanges, line.clocks.limits)
        and offset.is_midway_at(time, stretch.exchanges, line.clocks)
    }
  }

  // A fit that can give the offset always does, and at its last reply it gives its own figures.
  claim every stretch in @stretches {
    if @is_sound() and stretch.outcome is :fitted(line) {
      (if marks.is_beside(time, stretch.exchanges, @marks) and @may_carry(stretch.exchanges, time) {
        result is not none
      }) and if time == line.at { result == line.offset }
    }
  }

  prove every stretch in @stretches {
    if @is_sound() and stretch.outcome is :fitted(line) {
      line.keeps_clocks(stretch.exchanges, line.clocks.limits)
        and marks.is_beside(line.at, stretch.exchanges, @marks)
    }
  }

  stretch = @stretches[try @find_stretch(time)]
  :fitted(line) = stretch.outcome else return none
  if @is_contradicted(stretch.exchanges, time) { return none }
  line.clocks.offset_at(time, stretch.exchanges)
}

spec fn Outcome.is_right(self, exchanges: [Exchange], limits: Limits) -> Bool {
  match self {
    :fitted(line) => has_allowed_clock(exchanges, limits)
      and line.is_right(exchanges, limits.needed_for(exchanges))
    :refused(Refusal { suspects, wander }) => not has_allowed_clock(exchanges, limits)
      and suspects.size > 0
      and (every suspect in suspects { suspect.is_justified(exchanges, limits) })
      and envelope.is_least_wander(wander, exchanges, limits)
  }
}

spec fn Analysis.has_own_gaps(self) -> Bool {
  marks.have_own_gaps(@stretches.map(stretch => stretch.exchanges), @marks)
}

spec fn Analysis.is_sound(self) -> Bool {
  @has_own_gaps()
    and every stretch in @stretches { stretch.outcome.is_right(stretch.exchanges, @limits) }
}

fn judge(exchanges: [Exchange], limits: Limits) -> Outcome {
  require not exchanges.is_empty()
  claim result.is_right(exchanges, limits)

  if fit.fit(exchanges, limits) is some(line) { return :fitted(line) }
  :refused(Refusal {
    suspects: steps.find_suspects(exchanges, limits),
    wander: envelope.least_wander(exchanges, limits),
  })
}

pub data Settings {
  max_drift: MaxDrift,
  wander: MaxDrift = 0,
  tolerance: Tolerance?,  // With none, each device is allowed the rounding of its timestamps.
}

pub fn analyze(name: Str, device: Device, marked: [Mark], settings: Settings) -> Analysis {
  claim result.device == name and marks.is_merged(result.marks, marked)
  claim result.is_sound()
  claim result.limits.max_drift == settings.max_drift
  claim result.limits.wander == settings.wander and result.limits.leeway == min(settings.wander, 1)
  claim result.limits.tolerance == (settings.tolerance else device.rounding(settings.max_drift))
  claim result.limits.stray == (settings.tolerance else 0)
  claim every stretch in result.stretches {
    marks.crosses_no_mark(stretch.exchanges, device.exchanges, result.marks, result.limits)
  }

  claim marks.accounts_for(
    device.exchanges,
    result.stretches.map(stretch => stretch.exchanges),
    result.left_out,
    result.marks,
    result.limits,
  )

  limits = Limits {
    max_drift: settings.max_drift,
    tolerance: settings.tolerance else device.rounding(settings.max_drift),
    stray: settings.tolerance else 0,
  }.with_wander(settings.wander)

  parts = marks.split(device.exchanges, marked, limits)
  stretches =
    parts.stretches.map(exchanges => Stretch { exchanges, outcome: judge(exchanges, limits) })
  Analysis { device: name, limits, marks: parts.marks, stretches, left_out: parts.left_out }
}
