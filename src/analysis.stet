// Decides, for each device, what's fitted and what's refused.
import ./envelope { Limits, MaxDrift, Tolerance }
import ./exchange { Exchange }
import ./fit { Fit }
import ./input { Device }
import ./steps { Suspect }

pub type Outcome = fitted(Fit) | refused(List<Suspect>)

// Exchanges that are judged together.
pub data Stretch { exchanges: List<Exchange>, outcome: Outcome }

pub data Analysis { device: Text, limits: Limits, stretches: List<Stretch> }

pub fn Analysis.is_fitted(self) -> Bool { @stretches.all(stretch => stretch.outcome is :fitted(_)) }

fn judge(exchanges: [Exchange], limits: Limits) -> Outcome {
  require not exchanges.is_empty()

  if fit.fit(exchanges, limits) is some(line) { return :fitted(line) }
  :refused(steps.find_suspects(exchanges, limits))
}

// With no tolerance, it allows for the rounding of the device's timestamps.
pub fn analyze(name: Str, device: Device, max_drift: MaxDrift, tolerance: Tolerance?) -> Analysis {
  limits = Limits { max_drift, tolerance: tolerance else device.rounding() }
  stretch = Stretch { exchanges: device.exchanges, outcome: judge(device.exchanges, limits) }
  Analysis { device: name, limits, stretches: [stretch] }
}
