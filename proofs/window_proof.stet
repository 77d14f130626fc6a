// What every call keeps true of a running plan's window, so that the promises go on holding.
part of lookahead

// What the proofs need to keep a plan safe: the window matches the history, and the way through it
// from the last value handed out breaks no limit on rising.
spec fn Plan.can_stay_safe(self) -> Bool {
  History { items, gaps, answers, .. } = @history
  start = @start()
  @lowest == @lowest
    and @has_only_good_answers()
    and items.size == @added
    and gaps.size == max(@added - 1, 0)
    and answers.size == @handed_out
    and (if @handed_out > 0 {
      identical(@window[0].value, plan_rules.value_of(answers[start]))
    })
    and (every at, entry in @window {
      entry.value == entry.value
        and @lowest <= entry.value <= items[start + at].ceiling
        and identical(entry.ceiling, items[start + at].ceiling)
        and identical(entry.floor, items[start + at].floor)
        and rules.is_number(items[start + at])
    })
    and every at, gap in @gaps {
      identical(gap, gaps[start + at])
        and @limits.rise_to(gap, @window[at].value) is some(reach)
        and @window[at + 1].value <= reach
    }
}

// Given a number, neither limit ever answers with NaN or with less.
spec fn Plan.has_only_good_answers(self) -> Bool {
  every gap: G {
    every value: V {
      if value == value {
        (if @limits.rise_to(gap, value) is some(reach) { plan_rules.lets_hold(value, reach) })
          and if @limits.fall_from(gap, value) is some(reach) { plan_rules.lets_hold(value, reach) }
      }
    }
  }
}

// What the proofs need to keep a plan right: it can carry on each whole list's sweeps and phases
// from the last item handed out.
spec fn Plan.can_stay_right(self) -> Bool {
  @has_risen() and @has_checked_unsettled() and every whole: Whole<V, G> {
    if @could_lower_to(whole) {
      @follows(@first_waiting(), whole)
        and if @is_in_time(whole) { @has_answered(whole) and @follows_phases(whole) }
    }
  }
}

// Each of the window's items is one step of the forward sweep from the one before.
spec fn Plan.has_risen(self) -> Bool {
  every at, entry in @window { @is_risen_from(@window[max(at - 1, 0)], at, entry) }
}

// As the window's item `at`, this entry is one step of the forward sweep from the one before.
spec fn Plan.is_risen_from(self, before: Entry<V>, at: Int, entry: Entry<V>) -> Bool {
  if not (0 <= at <= @gaps.size) { return false }
  is_at_ceiling = identical(entry.value, entry.ceiling)
    and entry.cause == @start() + at
    and identical(entry.cause_ceiling, entry.ceiling)
  if at == 0 { return @handed_out > 0 or is_at_ceiling }

  @limits.rise_to(@gaps[at - 1], before.value) is some(reach)
    and plan_rules.lets_hold(before.value, reach)
    and if reach < entry.ceiling {
      identical(entry.value, reach)
        and entry.cause == before.cause
        and identical(entry.cause_ceiling, before.cause_ceiling)
    } else {
      is_at_ceiling
    }
}

// The window's first `count` items are a part of the whole list's forward sweep.
spec fn Plan.follows(self, count: Int, whole: Whole<V, G>) -> Bool {
  start = @start()
  count <= @window.size and @added <= whole.risen.size and every at in 0..count {
    identical(@window[at].value, whole.risen[start + at])
      and if is_anchor(whole, start + at) { @window[at].has_cause(whole, start + at) }
  }
}

// No later item of the whole list pulls this one down.
spec fn is_anchor<V: Ordered + Plain, G: Owned>(whole: Whole<V, G>, at: Int) -> Bool {
  0 <= at < whole.values.size and at < whole.risen.size and not (whole.values[at] < whole.risen[at])
}

// The entry has the cause that the item `at` has in the whole list, and that cause's ceiling.
spec fn Entry.has_cause<V: Ordered + Plain, G: Owned>(self, whole: Whole<V, G>, at: Int) -> Bool {
  0 <= at < whole.causes.size
    and @cause == whole.causes[at]
    and @cause < whole.items.size
    and identical(@cause_ceiling, whole.items[@cause].ceiling)
}

// The answers so far are the whole list's, and no later item pulls down the last of them.
spec fn Plan.has_answered(self, whole: Whole<V, G>) -> Bool {
  @history.agrees(whole.items, whole.values, whole.causes)
    and (@handed_out == 0 or is_anchor(whole, @start()))
}

// The phases so far are the whole list's, and so is the one that's open.
spec fn Plan.follows_phases(self, whole: Whole<V, G>) -> Bool {
  @history.has_phases(whole.phases, @is_finished)
    and if @is_finished {
      @open is none and @handed_out == @added
    } else {
      is_open_at(@open, @history.phases.size, @start(), whole)
    }
}

// The first `closed` of the whole list's phases have ended before the item `at`, and the next is
// open there.
spec fn is_open_at<V: Ordered + Plain, G: Owned>(
  open: phases.Open?,
  closed: Int,
  at: Int,
  whole: Whole<V, G>,
) -> Bool {
  if open is some(current) {
    0 <= closed < whole.phases.size
      and current.phase.last == at
      and current.is_start_of(whole.phases[closed], whole.causes)
  } else {
    closed == 0 and at == 0
  }
}

// The whole list's forward sweep crosses the same gaps as the window's, under the same first
// `count` ceilings.
spec fn Plan.rises_like(self, count: Int, whole: Whole<V, G>) -> Bool {
  Whole { items, risen, values, causes, .. } = whole
  start = @start()
  rules.are_passed_on(items, risen, values, causes)
    and 0 <= count <= @window.size
    and @added <= items.size
    and (items.size == 0 or identical(risen[0], items[0].ceiling))
    and (every at in 0..count { identical(@window[at].ceiling, items[start + at].ceiling) })
    and every at, gap in @gaps {
      here = start + at
      plan_rules.is_full_step(
        risen[here],
        risen[here + 1],
        @limits.rise_to(gap, risen[here]),
        items[here + 1].ceiling,
      ) and if values[here] < risen[here] { values[here + 1] <= values[here] }
    }
}

// An item's cause is also that of each item on the way ahead to it.
proof fn cause_is_passed_back<V: Ordered + Plain, G: Owned>(
  whole: Whole<V, G>,
  first: Int,
  at: Int,
) {
  claim if rules.are_passed_on(whole.items, whole.risen, whole.values, whole.causes)
      and 0 <= first <= at < whole.causes.size
      and at <= whole.causes[first] {
    whole.causes[at] == whole.causes[first]
  }

  if 0 <= first < at { cause_is_passed_back(whole, first, at - 1) }
}

// A list that needs no ceiling lowered is in time, so a right plan has handed out the start of it.
internal proof fn right_plan_agrees<V: Ordered + Plain, G: Owned>(
  plan: Plan<V, G>,
  whole: Whole<V, G>,
  profile: Profile<V>,
) {
  require plan.is_right(), plan.could_become(whole)
  require identical(whole.values, profile.values),
    whole.causes == profile.causes,
    whole.phases == profile.phases
  claim plan.agrees(whole.items, profile)
}
