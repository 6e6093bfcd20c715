// The gaps between a device's marks. `--at` carries a fit only as far as the ends of its own gap.
import ./exchange { Exchange }
import ./marks { Mark }

// Every mark was over before both times, or began after both.
pub spec fn is_unmarked_between(a: Int, b: Int, marks: [Mark]) -> Bool {
  every mark in marks { mark.to < min(a, b) or mark.from > max(a, b) }
}

// No mark comes between the time and any of the stretch's timestamps, or holds the time.
pub spec fn is_beside(time: Int, stretch: [Exchange], marks: [Mark]) -> Bool {
  every one in stretch {
    is_unmarked_between(time, one.reference_receive, marks)
      and is_unmarked_between(time, one.reference_send, marks)
  }
}

// Each stretch has a gap between the marks to itself.
pub spec fn have_own_gaps(stretches: [List<Exchange>], marks: [Mark]) -> Bool {
  every at, stretch in stretches {
    stretch.size > 0
      and is_beside(stretch[0].reference_receive, stretch, marks)
      and every earlier in 0..at {
        stretches[earlier].size > 0
          and not is_unmarked_between(
            stretches[earlier][0].reference_receive,
            stretch[0].reference_receive,
            marks,
          )
      }
  }
}

// The times that no mark separates from some moment. Neither end is one of them.
pub data Gap { after: i128, before: i128 }

pub fn Gap.has(self, time: Int) -> Bool { @after < time < @before }

// Returns none if the time is in a mark, where the step may have come or be still to come.
pub fn gap_around(time: Int, marks: [Mark]) -> Gap? {
  claim every other: Int {
    (result is some(gap) and gap.has(other)) == is_unmarked_between(time, other, marks)
  }

  var gap = Gap { after: i128.min_value(), before: i128.max_value() }
  for mark in marks {
    if mark.to < time {
      gap.after = max(gap.after, mark.to)
    } else if mark.from > time {
      gap.before = min(gap.before, mark.from)
    } else {
      return none
    }
  }

  gap
}
