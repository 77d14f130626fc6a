// What a running plan promises its caller, in the words that the claims in plan.stet and
// proved_plan.stet use. None of this is compiled. It builds on plan_rules.stet, and the proofs' own
// workings are in proofs/. A limit's answer is none if it's bad, and proved_plan.stet claims just
// when that is.
part of lookahead

// --- After any calls ---

// What has been handed out is within its bounds, and no step in it breaks a limit.
internal spec fn Plan.is_safe(self) -> Bool { @history.is_safe(@limits) and @can_stay_safe() }

// The plan is safe, and whatever is added later, or lowered in time, what has been handed out is
// what the whole list gives.
internal spec fn Plan.is_right(self) -> Bool {
  @is_safe() and @can_stay_right() and every whole: Whole<V, G> {
    if @could_lower_to(whole) and @is_in_time(whole) {
      @history.agrees(whole.items, whole.values, whole.causes)
        and @history.has_phases(whole.phases, @is_finished)
    }
  }
}

// The gap before each item that waits is good, for the most that the item can rise to.
internal spec fn Plan.has_good_gaps(self) -> Bool {
  every at, gap in @gaps { @is_good_gap(gap, @window[at + 1].value) }
}

// The limit on falling gives good answers for the lowest ceiling, and for the value after the gap.
spec fn Plan.is_good_gap(self, gap: G, after: V) -> Bool {
  @limits.fall_from(gap, @lowest) is not none and @limits.fall_from(gap, after) is not none
}

// --- The whole list that a plan is compared with ---

// The whole list's values come from the plan's limits, and the caller keeps their promise at them.
spec fn Plan.suits(self, whole: Whole<V, G>) -> Bool {
  (not @is_finished or whole.items.size == @added)
    and whole.is_exact(@limits)
    and rules.are_phases_of(whole.phases, whole.values, whole.causes)
    and plan_rules.keeps_promise(@lowest, whole.gaps, whole.values, @limits)
    and every value in whole.values { @lowest <= value }
}

// The plan could go on to be given this whole list.
internal spec fn Plan.could_become(self, whole: Whole<V, G>) -> Bool {
  @history.begins(whole.items, whole.gaps) and @suits(whole)
}

// The plan could go on to be given this whole list, if it were also asked to lower some ceilings.
spec fn Plan.could_lower_to(self, whole: Whole<V, G>) -> Bool {
  @history.begins_above(whole.items, whole.gaps) and @suits(whole)
}

// In the whole list, this item is held down by a ceiling that the plan would have to lower.
spec fn Plan.needs_lowering(self, at: Int, whole: Whole<V, G>) -> Bool {
  if not (0 <= at < whole.causes.size) { return false }
  cause = whole.causes[at]
  cause < @history.items.size
    and cause < whole.items.size
    and whole.items[cause].ceiling < @history.items[cause].ceiling
}

// None of the whole list's lower ceilings comes too late.
spec fn Plan.is_in_time(self, whole: Whole<V, G>) -> Bool {
  @handed_out == 0 or not @needs_lowering(@start(), whole)
}

// The plan could go on to be given this list, or has been given all of it and finished.
internal spec fn Plan.could_be_given(self, items: [Item<V>], gaps: [G]) -> Bool {
  @history.begins(items, gaps)
    and (not @is_finished or items.size == @added)
    and every item in items { @lowest <= item.ceiling }
}

// What has been handed out is the start of this profile, or all of it after the finish.
internal spec fn Plan.agrees(self, items: [Item<V>], profile: Profile<V>) -> Bool {
  @history.agrees(items, profile.values, profile.causes)
    and @history.has_phases(profile.phases, @is_finished)
}

// --- Starting ---

// The plan is open to items, and has neither accepted nor handed out anything.
internal spec fn Plan.is_new(self) -> Bool {
  History { items, gaps, answers, phases } = @history
  not @is_finished
    and @added == 0
    and items.size == 0
    and gaps.size == 0
    and answers.size == 0
    and phases.size == 0
}

internal spec fn Plan.has_lowest(self, lowest: V) -> Bool { identical(@lowest, lowest) }

// An add would have no reason to refuse a good item that comes without a gap.
internal spec fn Plan.accepts_first_item(self, lowest: V) -> Bool {
  every item: Item<V> {
    if rules.is_number(item) and lowest <= item.ceiling {
      every problem: PlanProblem { not @is_refusal(problem, item, none) }
    }
  }
}

// The two plans have the same lowest ceiling and the same limits.
internal spec fn Plan.is_set_up_like(self, other: Plan<V, G>) -> Bool {
  identical(@lowest, other.lowest) and identical(@limits, other.limits)
}

// --- Adding ---

// The plan is open, and neither the item nor its gap has a fault.
spec fn Plan.can_add(self, item: Item<V>, gap: G?) -> Bool {
  not @is_finished
    and rules.is_number(item)
    and not (item.ceiling < @lowest)
    and if @window.last() is some(before) {
      gap is some(brought)
        and @limits.rise_to(brought, before.value) is not none
        and @is_good_gap(brought, @most_after(before, brought, item))
    }
}

// The problem is a real fault in this item or its gap.
spec fn Plan.is_refusal(self, problem: PlanProblem, item: Item<V>, gap: G?) -> Bool {
  match problem {
    :finished => @is_finished
    :not_a_number(at) => at == @added and not rules.is_number(item)
    :under_lowest(at) => at == @added and item.ceiling < @lowest
    :missing_gap(at) => at == @added - 1 and gap is none
    :bad_rise(at) => at == @added - 1
      and gap is some(brought)
      and @window.last() is some(before)
      and @limits.rise_to(brought, before.value) is none
    :bad_fall(at) => at == @added - 1
      and gap is some(brought)
      and @window.last() is some(before)
      and not @is_good_gap(brought, @most_after(before, brought, item))
    else => false
  }
}

// The most that the next item can rise to, under its own ceiling and those before it.
spec fn Plan.most_after(self, before: Entry<V>, gap: G, item: Item<V>) -> V {
  if @limits.rise_to(gap, before.value) is some(reach) and reach < item.ceiling {
    reach
  } else {
    item.ceiling
  }
}

// --- A new ceiling ---

// The problem is a real fault in this new ceiling. One that's no lower than the item's present
// ceiling is never too late, and needs no limit.
spec fn Plan.is_refusal_to_lower(self, problem: LowerProblem, item: Int, ceiling: V) -> Bool {
  History { items, answers, .. } = @history
  is_lower = answers.size <= item < items.size and ceiling < items[item].ceiling
  match problem {
    :finished => @is_finished
    :not_added(at) => at == item and not (0 <= item < items.size)
    :handed_out(at) => at == item and item < answers.size
    :not_a_number(at) => at == item and ceiling != ceiling
    :under_lowest(at) => at == item and ceiling < @lowest
    :too_late(at) => at == item and is_lower and @is_out_of_reach(item, ceiling)
    :bad_rise(_) | :bad_fall(_) => is_lower and @has_bad_limit(problem)
  }
}

// The problem names a gap whose limit is bad at a value that it may be asked about.
spec fn Plan.has_bad_limit(self, problem: LowerProblem) -> Bool {
  History { items, gaps, .. } = @history
  match problem {
    :bad_rise(gap) => gap < gaps.size and gap < items.size and any value: V {
      @lowest <= value <= items[gap].ceiling and @limits.rise_to(gaps[gap], value) is none
    }
    :bad_fall(gap) => @is_to_blame(:bad_fall(gap))
    else => false
  }
}

// Every way down to this item's new ceiling starts under the last value that was handed out.
spec fn Plan.is_out_of_reach(self, item: Int, ceiling: V) -> Bool {
  last = @history.answers.last() else return false
  @start() < item and every rival: List<V> {
    if @falls_to(item, ceiling, rival) { rival[@start()] < plan_rules.value_of(last) }
  }
}

// These values get under this item's new ceiling from the last item handed out, and break no limit
// on falling. The caller keeps their promise at each of them.
spec fn Plan.falls_to(self, item: Int, ceiling: V, rival: [V]) -> Bool {
  History { items, gaps, .. } = @history
  0 <= item < rival.size
    and item < items.size
    and item <= gaps.size
    and rival[item] <= ceiling
    and every gap in @start()..item {
      after = rival[gap + 1]
      reach = @limits.fall_from(gaps[gap], after)
      plan_rules.is_within(after, rival[gap], reach) and every higher: V {
        if higher == higher and after <= higher <= items[gap + 1].ceiling {
          not plan_rules.reaches_less(@limits.fall_from(gaps[gap], higher), reach)
        }
      }
    }
}

// The item is under this ceiling from now on.
internal spec fn Plan.has_ceiling_under(self, item: Int, ceiling: V) -> Bool {
  0 <= item < @history.items.size and ceiling == ceiling and @history.items[item].ceiling <= ceiling
}

// If the item has been handed out, it wasn't above this ceiling.
internal spec fn Plan.has_handed_out_under(self, item: Int, ceiling: V) -> Bool {
  if 0 <= item < @history.answers.size { plan_rules.value_of(@history.answers[item]) <= ceiling }
}

// --- Taking and finishing ---

// No item that waits is settled, since a later item could still become its cause.
spec fn Plan.has_none_settled(self) -> Bool {
  every whole: Whole<V, G> {
    if @could_become(whole)
        and @has_worst_next(whole)
        and plan_rules.treats_equals_alike(whole.gaps, whole.values, @limits) {
      are_caused_later(@handed_out, @added, whole)
    }
  }
}

// The whole list goes on with the lowest ceiling, after a gap that allows no fall to it.
spec fn Plan.has_worst_next(self, whole: Whole<V, G>) -> Bool {
  0 < @added < whole.items.size
    and @added <= whole.gaps.size
    and identical(whole.items[@added].ceiling, @lowest)
    and identical(@limits.fall_from(whole.gaps[@added - 1], @lowest), some(@lowest))
}

// Each item from `first` up to `end` has a cause that comes after them all.
spec fn are_caused_later<V: Ordered + Plain, G: Owned>(
  first: Int,
  end: Int,
  whole: Whole<V, G>,
) -> Bool {
  0 <= first and every at in first..end { at < whole.causes.size and whole.causes[at] >= end }
}

// A take or a finish names a gap whose limit is bad at a value that it may be asked about, or else
// the gap after the last item that was handed out.
spec fn Plan.is_to_blame(self, problem: PlanProblem) -> Bool {
  History { items, gaps, .. } = @history
  match problem {
    :bad_fall(gap) => gap < gaps.size and gap + 1 < items.size and any value: V {
      @lowest <= value <= items[gap + 1].ceiling and @limits.fall_from(gaps[gap], value) is none
    }
    :broken_promise(gap) => gap == @handed_out - 1
    else => false
  }
}
