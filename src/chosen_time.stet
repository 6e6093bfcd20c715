// A device's offset at a chosen time, for `--at`.
part of analysis

// The position of the stretch that no mark separates from `time`, if there is one.
fn Analysis.find_stretch(self, time: Int) -> Size? {
  claim if result is some(at) { at < @stretches.size }
  claim every at, stretch in @stretches {
    if @has_own_gaps() {
      (result == at) == gaps.is_beside(time, stretch.exchanges, @marks)
    }
  }

  gap = try gaps.gap_around(time, @marks)
  @stretches.find_where(one => gap.has(one.exchanges[0].reference_receive))
}

// The exchange and the time are past the same end of the stretch, with no mark between them.
spec fn is_toward(one: Exchange, time: Int, stretch: [Exchange], marked: [Mark]) -> Bool {
  are_early = stretch.first() is some(first)
    and time < first.reference_receive
    and one.reference_receive < first.reference_receive
  are_late = every kept in stretch {
    time > kept.reference_send and one.reference_send > kept.reference_send
  }

  (are_early or are_late)
    and gaps.is_unmarked_between(time, one.reference_receive, marked)
    and gaps.is_unmarked_between(time, one.reference_send, marked)
}

// One allowed clock could have produced both the stretch and what was left out toward that time.
spec fn Analysis.may_carry(self, stretch: [Exchange], time: Int) -> Bool {
  any clock: DeviceClock {
    clock.explains(stretch, @limits) and every one in @left_out {
      if is_toward(one, time, stretch, @marks) { clock.allows(one, @limits.tolerance) }
    }
  }
}

// Whether a fitted stretch would be refused, with what was left out toward `time` put back.
fn Analysis.is_contradicted(self, stretch: [Exchange], time: Int) -> Bool {
  require not stretch.is_empty()
  claim if has_allowed_clock(stretch, @limits) { result == not @may_carry(stretch, time) }
  claim if exchange.is_last_reply(time, stretch) { not result }

  gap = gaps.gap_around(time, @marks) else return false
  (from, to) = (stretch[0].reference_receive, exchange.last_reply(stretch))
  beyond = @left_out.filter(one => {
    gap.has(one.reference_receive)
      and gap.has(one.reference_send)
      and (max(time, one.reference_receive) < from or min(time, one.reference_send) > to)
  })

  // These are just the exchanges that `may_carry` asks a clock to allow.
  prove every one in @left_out { beyond.has(one) == is_toward(one, time, stretch, @marks) }
  not beyond.is_empty() and not envelope.is_explained(stretch + beyond, @limits)
}

// How many microseconds the device was ahead at `time`, by the fit that no mark separates from it.
// It's none if there's no such fit. One from across a mark would be wrong by the whole step. It's
// also none if the exchanges that were left out on that side of the fit contradict it.
//
// To contradict a fit is to get it refused, so that goes by the device's limits, leeway and all.
// The figures go by the fit's own limits, which may have no leeway, so that they match its row's.
pub fn Analysis.offset_at(self, time: Int) -> Estimate? {
  claim if @is_sound() and result is some(offset) {
    any stretch in @stretches {
      gaps.is_beside(time, stretch.exchanges, @marks)
        and @may_carry(stretch.exchanges, time)
        and stretch.outcome is :fitted(fitted)
        and fitted.basis.limits == @limits.needed_for(stretch.exchanges)
        and offset.is_honest_at(time, stretch.exchanges, fitted.basis.limits)
        and offset.is_tight_at(time, stretch.exchanges, fitted.basis.limits)
        and offset.is_midway_at(time, stretch.exchanges, fitted.basis)
    }
  }

  // A fit that can give the offset always does, and at its last reply it gives its own figures.
  claim every stretch in @stretches {
    if @is_sound() and stretch.outcome is :fitted(fitted) {
      (if gaps.is_beside(time, stretch.exchanges, @marks) and @may_carry(stretch.exchanges, time) {
        result is not none
      }) and if time == fitted.at { result == fitted.offset }
    }
  }

  prove every stretch in @stretches {
    if @is_sound() and stretch.outcome is :fitted(fitted) {
      fitted.matches_basis(stretch.exchanges, fitted.basis.limits)
        and gaps.is_beside(fitted.at, stretch.exchanges, @marks)
    }
  }

  stretch = @stretches[try @find_stretch(time)]
  :fitted(fitted) = stretch.outcome else return none
  if @is_contradicted(stretch.exchanges, time) { return none }
  fitted.basis.offset_at(time, stretch.exchanges)
}
