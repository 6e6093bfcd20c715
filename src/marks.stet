// The steps that the user marked, and how marks that share a moment become one.

// The clock stepped at some time in this interval, by the reference's clock.
pub data Mark { from: Int, to: Int } where from <= to

spec fn Mark.holds(self, inner: Mark) -> Bool { @from <= inner.from and inner.to <= @to }

spec fn are_inside(inner: [Mark], outer: [Mark]) -> Bool {
  every mark in inner {
    any other in outer { other.holds(mark) }
  }
}

// They're in order, and no two share a moment.
pub spec fn are_separate(marks: [Mark]) -> Bool {
  every j in 0..marks.size {
    every i in 0..j { marks[i].to < marks[j].from }
  }
}

// The marks reach from one end of it to the other, and each shares a moment with the next.
spec fn Mark.is_made_of(self, marks: [Mark]) -> Bool {
  (any mark in marks { mark.from == @from }) and every time in @from..@to {
    any mark in marks { mark.from <= time < mark.to }
  }
}

// Marks that share a moment have become one, and nothing else has changed but their order.
pub spec fn is_merged(merged: [Mark], marked: [Mark]) -> Bool {
  are_separate(merged)
    and (every whole in merged { whole.is_made_of(marked) })
    and are_inside(marked, merged)
}

// The marks may overlap, and be in any order.
pub fn merge(marked: [Mark]) -> List<Mark> {
  claim is_merged(result, marked)

  in_order = marked.sorted_by(mark => mark.from)
  var merged = List<Mark>()
  for at, mark in in_order {
    // The merged marks stay apart, and only the last can reach one that's still to come.
    invariant are_separate(merged)
    invariant every whole in merged {
      every later in at..in_order.size { whole.from <= in_order[later].from }
    }

    // No mark is lost.
    invariant every done in 0..at {
      any whole in merged { whole.holds(in_order[done]) }
    }

    if merged.last() is some(latest) and mark.from <= latest.to {
      merged[merged.size - 1].to = max(latest.to, mark.to)
    } else {
      merged.push(mark)
    }
  }

  merged
}

// Repeating a mark, adding one inside another or changing their order leaves the same steps.
pub proof fn repeats_are_ignored(a: [Mark], b: [Mark]) {
  require are_inside(a, b) and are_inside(b, a)
  claim merge(a) == merge(b)

  stays_inside(merge(a), a, merge(b), b)
  stays_inside(merge(b), b, merge(a), a)
}

proof fn stays_inside(merged_inner: [Mark], inner: [Mark], merged_outer: [Mark], outer: [Mark]) {
  require is_merged(merged_inner, inner), is_merged(merged_outer, outer), are_inside(inner, outer)
  claim are_inside(merged_inner, merged_outer)

  prove are_inside(inner, merged_outer)

  // Each one starts in an outer mark, and can't run past its end, since none of its parts does.
  prove every whole in merged_inner {
    any other in merged_outer { other.from <= whole.from <= other.to }
  }

  prove every whole in merged_inner {
    every other in merged_outer { not (whole.from <= other.to < whole.to) }
  } by {
    whole.has_no_hole(other.to, inner)
  }
}

proof fn Mark.has_no_hole(self, time: Int, marks: [Mark]) {
  require @is_made_of(marks)
  claim if @from <= time < @to {
    any mark in marks { mark.from <= time < mark.to }
  }
}
