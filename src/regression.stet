// The best guess at a drift, by a weighted Theil-Sen regression. It only proposes: the uncertainty
// and the step test don't depend on it, so floats are good enough here.
import ./envelope { Tolerance }
import ./exchange { Exchange }

// Theil-Sen compares every pair, so a long log is first cut into this many groups.
const group_count = 32

// The positions of each group's fastest exchange.
fn fastest_by_group(exchanges: [Exchange], group_of: fn(Int, Exchange) -> Int) -> List<Int> {
  var fastest = Map<Int, Int>()
  for at, exchange in exchanges {
    edit best = fastest.get_or_insert(group_of(at, exchange), at)
    if exchange.round_trip() < exchanges[best].round_trip() { best = at }
  }

  fastest.values()
}

// Groups of equal size keep the detail of a burst, and groups of equal duration keep a lone
// exchange that's far from it, so both are used.
fn representatives(exchanges: [Exchange]) -> List<Exchange> {
  start = i128(exchanges[0].reference_receive)
  duration = exchanges[exchanges.size - 1].reference_receive - start + 1
  var chosen = fastest_by_group(exchanges, (at, _) => at * group_count / exchanges.size)
    + fastest_by_group(exchanges, (_, exchange) => {
      Int((exchange.reference_receive - start) * group_count / duration)
    })

  chosen.sort()
  chosen.dedup()
  chosen.map(at => exchanges[at])
}

// How much of a round trip they all have in common. That part can shift a line but can't tilt it.
// It's less than the fastest, since even that one has some of the usual scatter.
fn shared_delay(points: [Exchange]) -> i128 {
  require not points.is_empty()

  trips = points.map(point => point.round_trip().abs()).sorted()
  scatter = trips[(trips.size - 1) / 2] - trips[0]
  max(trips[0] - scatter / 2, 0)
}

data Slope { value: F64, weight: F64 }

// The slope between two exchanges' midpoints. Its weight is the inverse square of how wrong their
// delays could make it, so a badly delayed exchange has almost no say.
fn slope_between(a: Exchange, b: Exchange, shared: i128, tolerance: Tolerance) -> Slope? {
  run = i128(b.reference_receive) + b.reference_send - a.reference_receive - a.reference_send
  if run == 0 { return none }
  rise = i128(b.device_send) + b.device_receive - a.device_send - a.device_receive - run

  // The last nanosecond keeps the weight finite when there's no delay at all.
  play = a.round_trip().abs() + b.round_trip().abs() - 2 * shared + tolerance + 1
  Slope { value: F64(rise) / F64(run), weight: (F64(run) / F64(play)).powi(2) }
}

fn weighted_median(take slopes: List<Slope>) -> F64? {
  slopes.sort_by(slope => slope.value)
  var remaining = slopes.sum(slope => slope.weight) / 2.0
  for slope in slopes {
    remaining -= slope.weight
    if remaining <= 0.0 { return slope.value }
  }

  none
}

// The seconds gained in each second, or none if the exchanges that it picks share one midpoint.
// They must be in the order that the reference received them.
pub fn drift(exchanges: [Exchange], tolerance: Tolerance) -> F64? {
  require not exchanges.is_empty()

  points = representatives(exchanges)
  shared = shared_delay(points)
  var slopes = List<Slope>()
  for at, later in points {
    for earlier in points[..at] {
      if slope_between(earlier, later, shared, tolerance) is some(slope) { slopes.push(slope) }
    }
  }

  weighted_median(slopes)
}
