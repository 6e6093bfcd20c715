// Guesses which floor and ceiling limit the drift the most, in one pass. It only proposes: a bad
// guess makes the exact search slower and never wrong, so floats are good enough here.
part of envelope

// A floor or a ceiling, and the position of its exchange.
data Corner { at: Size, time: F64, height: F64 }

// In nanoseconds from the origin's floor, so that a distant epoch costs no precision. For the
// slowest drift it's upside down, so that the limit is always the least slope.
fn Leg.corner(
  self,
  exchanges: [Exchange],
  at: Size,
  origin: Exchange,
  tolerance: Tolerance,
  extreme: Extreme,
) -> Corner {
  one = exchanges[at]
  time = i128(@time(one)) - origin.reference_receive
  reading = match self {
    :request => i128(one.device_send) - tolerance
    :reply => i128(one.device_receive) + tolerance
  }

  Corner { at, time: F64(time), height: F64(extreme.sign * (reading - origin.device_send - time)) }
}

// Whether it's on or over the line from `from` to `to`. Neither it nor `to` is before `from`.
fn Corner.is_over(self, from: Corner, to: Corner) -> Bool {
  (@height - from.height) * (to.time - from.time) >= (to.height - from.height) * (@time - from.time)
}

// The pair's position in each list. Each list has all of the exchanges, in the order of that leg.
//
// The least slope to a later corner is a tangent to the upper hull of the earlier ones. A corner
// that one tangent has passed can't give a lesser slope than it did, so it's never tried again.
fn tightest_pair(
  earlier: [Exchange],
  later: [Exchange],
  tolerance: Tolerance,
  extreme: Extreme,
) -> (Size, Size)? {
  claim terminates

  var hull = List<Corner>(), tangent = 0, passed = 0
  var pair: (Size, Size)? = none, least = F64.infinity()
  for at, one in later {
    while passed < earlier.size
        and extreme.earlier.time(earlier[passed]) < extreme.later.time(one) {
      next = extreme.earlier.corner(earlier, passed, later[0], tolerance, extreme)
      while hull.size - tangent >= 2 and next.is_over(hull[hull.size - 2], hull[hull.size - 1]) {
        hull.truncate(hull.size - 1)
      }

      hull.push(next)
      passed += 1
    }

    if hull.is_empty() { continue }
    end = extreme.later.corner(later, at, later[0], tolerance, extreme)
    while tangent + 1 < hull.size and hull[tangent + 1].is_over(hull[tangent], end) { tangent += 1 }
    slope = (end.height - hull[tangent].height) / (end.time - hull[tangent].time)
    if slope < least {
      least = slope
      pair = (hull[tangent].at, at)
    }
  }

  pair
}
