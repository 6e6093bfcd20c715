// Decides, for each device, what's fitted and what's refused.
import ./envelope { Limits, MaxDrift, Tolerance }
import ./exchange { Exchange }
import ./fit { Fit }
import ./input { Device }
import ./marks { Mark }
import ./steps { Suspect }

pub type Outcome = fitted(Fit) | refused(List<Suspect>)

// Exchanges with no marked step between them.
pub data Stretch { exchanges: List<Exchange>, outcome: Outcome }

pub data Analysis { device: Text, limits: Limits, stretches: List<Stretch>, left_out: Int }

pub fn Analysis.is_fitted(self) -> Bool {
  not @stretches.is_empty() and @stretches.all(stretch => stretch.outcome is :fitted(_))
}

fn judge(exchanges: [Exchange], limits: Limits) -> Outcome {
  require not exchanges.is_empty()

  if fit.fit(exchanges, limits) is some(line) { return :fitted(line) }
  :refused(steps.find_suspects(exchanges, limits))
}

pub data Settings {
  max_drift: MaxDrift,
  tolerance: Tolerance?,  // With none, each device is allowed the rounding of its timestamps.
}

pub fn analyze(name: Str, device: Device, marked: [Mark], settings: Settings) -> Analysis {
  tolerance = settings.tolerance else device.rounding()
  limits = Limits { max_drift: settings.max_drift, tolerance }
  parts = marks.split(device.exchanges, marked)
  stretches =
    parts.stretches.map(exchanges => Stretch { exchanges, outcome: judge(exchanges, limits) })
  Analysis { device: name, limits, stretches, left_out: parts.left_out }
}
