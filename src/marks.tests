pub fn moment(time: Int) -> Mark { Mark { from: time, to: time } }

test "marks become one if they share a moment, and not if they're a nanosecond apart" {
  marked = [Mark { from: 5, to: 9 }, moment(10), Mark { from: 1, to: 5 }, moment(2), moment(10)]
  expect merge(marked) == [Mark { from: 1, to: 9 }, moment(10)]
}
