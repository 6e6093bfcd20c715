import ./marks { merge, moment }
import ./seconds { second }
import ./simulated { TrueClock, limits, millisecond, minute, start }

fn sizes(parts: Split) -> List<Int> { parts.stretches.map(stretch => stretch.size) }

test "a mark splits the exchanges, unless it's outside them" {
  exchanges = TrueClock {}.each_minute(0, 5)
  expect sizes(split(exchanges, [], limits)) == [5]
  expect sizes(split(exchanges, [moment(start + 90 * second)], limits)) == [2, 3]
  expect sizes(split(exchanges, [moment(start - minute), moment(start + 9 * minute)], limits))
    == [5]
}

test "an exchange that may have been in flight is left out" {
  exchanges = TrueClock {}.each_minute(0, 5)
  parts = split(exchanges, [moment(start + 2 * minute + each(-20, 0, 20) * millisecond)], limits)
  expect sizes(parts) == [2, 2] and parts.left_out.size == 1
}

test "an exchange near a mark is left out, even if a step made its round trip look short" {
  var exchanges = TrueClock {}.each_minute(0, 5)
  exchanges[2].device_receive -= 19 * millisecond
  expect split(exchanges, [moment(start + 2 * minute - 8 * millisecond)], limits).left_out.size == 1
}

test "a mark leaves out an exchange within its own round trip, or else the median" {
  mark = [moment(start + 2 * minute + 15 * second)]
  var quick = TrueClock {}.each_minute(0, 5)
  quick[0].device_receive += 20 * second
  expect split(quick, mark, limits).left_out.size == 0
  quick[2].device_receive += 20 * second
  expect split(quick, mark, limits).left_out.size == 1

  var slow = List.filled_by(5, at => TrueClock {}.exchange(start + at * minute, 0, 20 * second))
  slow[2] = TrueClock {}.exchange(start + 2 * minute, 0, 0)
  expect split(slow, mark, limits).left_out.size == 1
}

test "a negative round trip counts as its size or 5 s, whichever is less, in the median too" {
  (size, reach) = each((3 * second, 3 * second), (20 * second, 5 * second))
  var exchanges = TrueClock {}.each_minute(0, 9)
  for at in each<List<Int>>([2], [4, 5, 6, 7, 8]) {
    exchanges[at].device_receive = exchanges[at].device_send - size
  }

  edge = start + 2 * minute + reach + limits.tolerance
  expect split(exchanges, [moment(edge)], limits).left_out.size == 1
  expect split(exchanges, [moment(edge + 1)], limits).left_out.size == 0
}

test "no steps back, however many or large, leave an exchange out for a distant mark" (
  setbacks: List<(u8, u32)>,
) {
  var exchanges = TrueClock {}.each_minute(0, 5)
  for (at, size) in setbacks {
    edit one = exchanges[at % 5]
    one.device_receive = one.device_send - Int(size) * second
  }

  distance = each(5 * second + millisecond, 1000 * minute)
  marks = [moment(start - distance), moment(start + 4 * minute + distance)]
  expect split(exchanges, marks, limits).stretches == [exchanges]
}

test "an exchange that rounding or drift could put on either side of a mark is left out" {
  instant = [TrueClock {}.exchange(start, 0, 0)]
  rounded = Limits { ..limits, tolerance: millisecond }
  side = each(-1, 1)
  expect split(instant, [moment(start + side * millisecond)], rounded).left_out.size == 1
  expect split(instant, [moment(start + side * minute)], rounded).left_out.size == 0

  // This clock counts 30 ms less than the 60 s that the request takes.
  slow = [TrueClock { drift_ppb: -500_000 }.exchange(start, minute, 0)]
  expect split(slow, [moment(start - minute)], limits).left_out.size == 1
}

const step = start + 10 * minute

// The clock goes back by `setback` at `step`. One exchange's request leaves just before that, and
// arrives `setback` later, so its round trip looks like the others'.
fn caught_request(setback: Int) -> Exchange {
  after = TrueClock { offset: -setback }.exchange(step + setback, 0, 10 * millisecond)
  Exchange { ..after, device_send: step - millisecond }
}

fn caught_reply(setback: Int) -> Exchange {
  before = TrueClock {}.exchange(step - setback, 10 * millisecond, 0)
  Exchange { ..before, device_receive: step + millisecond - setback }
}

fn around_step(caught: [Exchange], setback: Int) -> List<Exchange> {
  TrueClock {}.each_minute(0, 5) + caught + TrueClock { offset: -setback }.each_minute(15, 20)
}

test "an exchange whose delay a step back hid is left out, however long it was" {
  setback = each(500 * millisecond, 4 * minute)
  caught = each(caught_request(setback), caught_reply(setback))
  parts = split(around_step([caught], setback), [moment(step)], limits)
  expect sizes(parts) == [5, 5] and parts.left_out.size == 1
}

test "an exchange whose delay a step back hid is in no stretch, whatever other marks there are" (
  others: List<u8>,
) {
  setback = each(500 * millisecond, 8 * second, 4 * minute)
  caught = each(caught_request(setback), caught_reply(setback))

  // They're anywhere between the first exchange and the last.
  marks = [moment(step)] + others.map(at => moment(start + minute + Int(at) * 4 * second))
  parts = split(around_step([caught], setback), merge(marks), limits)
  expect not parts.stretches.any(stretch => stretch.has(caught))
}

test "exchanges that a step back caught together are all left out, within 5 s" {
  setback = 4 * second
  caught = each(caught_request(setback), caught_reply(setback))
  other = Exchange { ..caught, reference_receive: caught.reference_receive - 1 }
  parts = split(around_step([other, caught], setback), [moment(step)], limits)
  expect sizes(parts) == [5, 5] and parts.left_out.size == 2
}

test "caught exchanges are left out even if an unmarked step came between witness and mark" {
  setback = 4 * second
  caught = caught_request(setback)
  log = TrueClock { offset: -minute }.each_minute(0, 5) + [
    TrueClock {}.exchange(step - second, 0, 0),
    Exchange { ..caught, reference_receive: caught.reference_receive - 1 },
    caught,
  ]

  stretches = split(log, [moment(step)], limits).stretches
  expect stretches.all(stretch => stretch.all(one => one.reference_receive < step))
}

test "with no exchange beyond a mark to clear them, those within 5 s of it are left out" {
  exchanges = TrueClock {}.each_minute(0, 5)
  (distance, expected) = each((5 * second, [3]), (5 * second + millisecond, [5]))
  outside = [moment(start - distance), moment(start + 4 * minute + distance)]
  expect sizes(split(exchanges, outside, limits)) == expected

  // The clock between two marks is unknown, so neither side is a witness for the other.
  twice = [moment(start + minute + 5 * second), moment(start + 2 * minute - 5 * second)]
  expect sizes(split(exchanges, twice, limits)) == [1, 2]
}

test "a step forward, or one far back, costs no exchange that's clear of it" {
  jump = each(second, 1000 * minute, -1000 * minute)
  before = List.filled_by(20, at => TrueClock {}.exchange(start + at * second, 0, 0))
  after = List.filled_by(20, at => {
    TrueClock { offset: jump }.exchange(start + (20 + at) * second, 0, 0)
  })

  expect sizes(split(before + after, [moment(start + 19_500 * millisecond)], limits)) == [20, 20]
}

test "the nearest exchange is the witness, since drift blurs what a distant one shows" {
  mark = moment(start + 499 * minute + each(second, 59 * second))
  expect sizes(split(TrueClock {}.each_minute(0, 1000), [mark], limits)) == [500, 500]
}

// Marks in units of 10 s, so that they often overlap each other and the exchanges.
test "the split matches checking every exchange against every mark" (spans: List<(u8, u8)>) {
  marks = spans.map(((from, length)) => {
    time = start + Int(from) * 10 * second
    Mark { from: time, to: time + Int(length % 16) * 10 * second }
  })

  exchanges = TrueClock {}.each_minute(0, 40)
  var expected = List<List<Exchange>>(), left_out = 0, previous: Int? = none
  for exchange in exchanges {
    time = exchange.reference_receive
    if marks.any(mark => mark.from <= time <= mark.to) {
      left_out += 1
      continue
    }

    if previous is some(before) and not marks.any(mark => before < mark.from < time) {
      expected[expected.size - 1].push(exchange)
    } else {
      expected.push([exchange])
    }

    previous = time
  }

  parts = split(exchanges, merge(marks), limits)
  expect parts.stretches == expected and parts.left_out.size == left_out
}
