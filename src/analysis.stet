// Decides, for each device, what's fitted and what's refused.
part chosen_time

import ./envelope { DeviceClock, Limits, MaxDrift, Tolerance, has_allowed_clock }
import ./exchange { Exchange }
import ./fit { Estimate, Fit }
import ./gaps
import ./input { Device }
import ./marks { Mark }
import ./split
import ./steps { Suspect }

pub data Refusal {
  suspects: List<Suspect>,
  wander: MaxDrift?,  // the least with which it would be fitted, if any would do
}

pub type Outcome = fitted(Fit) | refused(Refusal)

// Exchanges with no marked step between them.
pub data Stretch { exchanges: List<Exchange>, outcome: Outcome }

pub data Analysis {
  device: Text,
  limits: Limits,  // These decide what's refused. A fit's own may leave out the leeway.
  marks: List<Mark>,
  stretches: List<Stretch>,
  left_out: List<Exchange>,
}

pub fn Analysis.is_fitted(self) -> Bool {
  not @stretches.is_empty() and @stretches.all(stretch => stretch.outcome is :fitted(_))
}

spec fn Outcome.is_right(self, exchanges: [Exchange], limits: Limits) -> Bool {
  match self {
    :fitted(fitted) => has_allowed_clock(exchanges, limits)
      and fitted.is_right(exchanges, limits.needed_for(exchanges))
    :refused(Refusal { suspects, wander }) => not has_allowed_clock(exchanges, limits)
      and suspects.size > 0
      and (every suspect in suspects { suspect.is_justified(exchanges, limits) })
      and envelope.is_least_wander(wander, exchanges, limits)
  }
}

spec fn Analysis.has_own_gaps(self) -> Bool {
  gaps.have_own_gaps(@stretches.map(stretch => stretch.exchanges), @marks)
}

spec fn Analysis.is_sound(self) -> Bool {
  @has_own_gaps()
    and every stretch in @stretches { stretch.outcome.is_right(stretch.exchanges, @limits) }
}

fn judge(exchanges: [Exchange], limits: Limits) -> Outcome {
  require not exchanges.is_empty()
  claim result.is_right(exchanges, limits)

  if fit.fit(exchanges, limits) is some(fitted) { return :fitted(fitted) }
  :refused(Refusal {
    suspects: steps.find_suspects(exchanges, limits),
    wander: envelope.least_wander(exchanges, limits),
  })
}

pub data Settings {
  max_drift: MaxDrift,
  wander: MaxDrift = 0,
  tolerance: Tolerance?,  // With none, each device is allowed the rounding of its timestamps.
}

pub fn analyze(name: Str, device: Device, marked: [Mark], settings: Settings) -> Analysis {
  claim result.device == name and marks.is_merged(result.marks, marked)
  claim result.is_sound()
  claim result.limits.max_drift == settings.max_drift
  claim result.limits.wander == settings.wander and result.limits.leeway == min(settings.wander, 1)
  claim result.limits.tolerance == (settings.tolerance else device.rounding(settings.max_drift))
  claim result.limits.stray == (settings.tolerance else 0)
  claim every stretch in result.stretches {
    split.crosses_no_mark(stretch.exchanges, device.exchanges, result.marks, result.limits)
  }

  claim split.accounts_for(
    device.exchanges,
    result.stretches.map(stretch => stretch.exchanges),
    result.left_out,
    result.marks,
    result.limits,
  )

  limits = Limits {
    max_drift: settings.max_drift,
    tolerance: settings.tolerance else device.rounding(settings.max_drift),
    stray: settings.tolerance else 0,
  }.with_wander(settings.wander)

  merged = marks.merge(marked)
  parts = split.split(device.exchanges, merged, limits)
  stretches =
    parts.stretches.map(exchanges => Stretch { exchanges, outcome: judge(exchanges, limits) })
  Analysis { device: name, limits, marks: merged, stretches, left_out: parts.left_out }
}
