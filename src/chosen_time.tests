import ./envelope { ppm }
import ./seconds { second }
import ./simulated { TrueClock, minute, start }

// The clock is right for three minutes, and is 5 s ahead from the sixth to the eighth.
fn analyze_stepped(marked: [Mark]) -> Analysis {
  exchanges = TrueClock {}.each_minute(0, 4) + TrueClock { offset: 5 * second }.each_minute(6, 9)
  analyze("a", Device { exchanges }, marked, Settings { max_drift: 500 * ppm, tolerance: 0 })
}

fn minutes(from: Int, to: Int) -> Mark {
  Mark { from: start + from * minute, to: start + to * minute }
}

test "the offset comes from the time's own side of a mark, and is unknown inside it" {
  mark = each(minutes(4, 5), minutes(4, 4))
  result = analyze_stepped([mark])
  expect result.offset_at(each(start - minute, mark.from - 1))?.value == 0
  expect result.offset_at(each(mark.to + 1, start + 99 * minute))?.value == 5_000_000
  expect result.offset_at(each(mark.from, mark.from / 2 + mark.to / 2, mark.to)) is none
}

test "there's no offset between two marks with no exchange, or past a mark with none beyond it" {
  result = analyze_stepped([minutes(20, 20), minutes(5, 5), minutes(-9, -9), minutes(4, 4)])
  for time in [start - 10 * minute, start + 4 * minute + 1, start + 21 * minute] {
    expect result.offset_at(time) is none
  }

  expect result.offset_at(start - 8 * minute)?.value == 0
  expect result.offset_at(start + 19 * minute)?.value == 5_000_000
}

test "a mark inside another doesn't end the time that has no offset" {
  result = analyze_stepped([minutes(1, 5), minutes(2, 2)])
  expect result.offset_at(start + 4 * minute) is none
  expect result.offset_at(start + 5 * minute + 1)?.value == 5_000_000
}

test "the offset is unknown throughout a refused stretch, and known in the next" {
  result = analyze_stepped([Mark { from: start + 450 * second, to: start + 450 * second }])
  expect result.offset_at(start + each(-1, 0, 7) * minute) is none
  expect result.offset_at(start + 8 * minute)?.value == 5_000_000
}

// The clock is right for three minutes. There's a mark a minute before those, and a minute after.
fn analyze_with(odd: Exchange) -> Analysis {
  exchanges = (TrueClock {}.each_minute(0, 4) + [odd]).sorted_by(one => one.reference_receive)
  marked = [minutes(-1, -1), minutes(4, 4)]
  result =
    analyze("a", Device { exchanges }, marked, Settings { max_drift: 500 * ppm, tolerance: 0 })
  expect result.left_out == [odd] and result.is_fitted()
  result
}

fn an_hour_ahead(time: Int, hold: Int = 0) -> Exchange {
  TrueClock { offset: 60 * minute }.exchange(time, 0, 0, hold)
}

// Whether there's an offset just before the fit, at each of its ends, and just after it.
fn Analysis.known_at_ends(self) -> List<Bool> {
  [-1, 0, 3 * minute, 3 * minute + 1].map(time => @offset_at(start + time) is not none)
}

test "a left-out exchange that contradicts a fit counts past each end that it's past itself" {
  early = an_hour_ahead(start - minute + 1)
  expect analyze_with(early).known_at_ends() == [false, true, true, true]
  late = an_hour_ahead(start, hold: 4 * minute - 1)
  expect analyze_with(late).known_at_ends() == [true, true, true, false]
  both = an_hour_ahead(start - 1, hold: 4 * minute)
  expect analyze_with(both).known_at_ends() == [false, true, true, false]
}

test "a left-out exchange contradicts no fit if its t2 or its t3 is in a mark, or beyond one" {
  further = each(0, 1)
  time = each(start - minute - further, start + 4 * minute - second + further)
  expect analyze_with(an_hour_ahead(time, hold: second)).known_at_ends() == [true, true, true, true]
}
