// Why a running plan obeys the rules.
part of lookahead

// It's open to items, and has neither accepted nor handed out anything.
internal spec fn Plan.is_new(self) -> Bool {
  History { items, gaps, answers, phases } = @history
  not @is_finished
    and @added == 0
    and items.size == 0
    and gaps.size == 0
    and answers.size == 0
    and phases.size == 0
}

internal spec fn Plan.has_lowest(self, lowest: V) -> Bool { identical(@lowest, lowest) }

spec fn Plan.can_add(self, item: Item<V>, gap: G?) -> Bool {
  not @is_finished
    and rules.is_number(item)
    and not (item.ceiling < @lowest)
    and if @window.last() is some(before) {
      gap is some(brought)
        and @rise_to(brought, before.value) is not none
        and @is_good_gap(brought, @most_after(before, brought, item))
    }
}

// An add would have no reason to refuse a good item that comes without a gap.
internal spec fn Plan.accepts_first_item(self, lowest: V) -> Bool {
  every item: Item<V> {
    if rules.is_number(item) and lowest <= item.ceiling {
      every problem: PlanProblem { not @is_refusal(problem, item, none) }
    }
  }
}

// The most that the next item can rise to, under its own ceiling and those before it.
spec fn Plan.most_after(self, before: Entry<V>, gap: G, item: Item<V>) -> V {
  if @rise_to(gap, before.value) is some(reach) and reach < item.ceiling {
    reach
  } else {
    item.ceiling
  }
}

// The limit on falling gives good answers for the lowest ceiling, and for the value after the gap.
spec fn Plan.is_good_gap(self, gap: G, after: V) -> Bool {
  @fall_from(gap, @lowest) is not none and @fall_from(gap, after) is not none
}

// That's so before each item that waits, for the most that it can rise to.
internal spec fn Plan.has_good_gaps(self) -> Bool {
  every at, gap in @gaps { @is_good_gap(gap, @window[at + 1].value) }
}

// The problem is a real fault in this item or its gap.
spec fn Plan.is_refusal(self, problem: PlanProblem, item: Item<V>, gap: G?) -> Bool {
  match problem {
    :finished => @is_finished
    :not_a_number(at) => at == @added and not rules.is_number(item)
    :under_lowest(at) => at == @added and item.ceiling < @lowest
    :missing_gap(at) => at == @added - 1 and gap is none
    :bad_rise(at) => at == @added - 1
      and gap is some(brought)
      and @window.last() is some(before)
      and @rise_to(brought, before.value) is none
    :bad_fall(at) => at == @added - 1
      and gap is some(brought)
      and @window.last() is some(before)
      and not @is_good_gap(brought, @most_after(before, brought, item))
    else => false
  }
}

// The problem is a real fault. A ceiling that's no lower is never too late, and needs no limit.
spec fn Plan.is_refusal_to_lower(self, problem: LowerProblem, item: Int, ceiling: V) -> Bool {
  History { items, answers, .. } = @history
  is_lower = answers.size <= item < items.size and ceiling < items[item].ceiling
  match problem {
    :finished => @is_finished
    :not_added(at) => at == item and not (0 <= item < items.size)
    :handed_out(at) => at == item and item < answers.size
    :not_a_number(at) => at == item and ceiling != ceiling
    :under_lowest(at) => at == item and ceiling < @lowest
    :too_late(at) => at == item and is_lower and @is_out_of_reach(item, ceiling)
    :bad_rise(_) | :bad_fall(_) => is_lower and @has_bad_limit(problem)
  }
}

// The problem names a gap whose limit is bad at a value that it may be asked about.
spec fn Plan.has_bad_limit(self, problem: LowerProblem) -> Bool {
  History { items, gaps, .. } = @history
  match problem {
    :bad_rise(gap) => gap < gaps.size and gap < items.size and any value: V {
      @lowest <= value <= items[gap].ceiling and @rise_to(gaps[gap], value) is none
    }
    :bad_fall(gap) => @is_to_blame(:bad_fall(gap))
    else => false
  }
}

// These values get under this item's new ceiling from the last item handed out, and break no limit
// on falling. The caller keeps their promise at each of them.
spec fn Plan.falls_to(self, item: Int, ceiling: V, rival: [V]) -> Bool {
  History { items, gaps, .. } = @history
  0 <= item < rival.size
    and item < items.size
    and item <= gaps.size
    and rival[item] <= ceiling
    and every gap in @start()..item {
      after = rival[gap + 1]
      reach = @fall_from(gaps[gap], after)
      plan_rules.is_within(after, rival[gap], reach) and every higher: V {
        if higher == higher and after <= higher <= items[gap + 1].ceiling {
          not plan_rules.reaches_less(@fall_from(gaps[gap], higher), reach)
        }
      }
    }
}

// Any such values start under the one that was handed out.
spec fn Plan.is_out_of_reach(self, item: Int, ceiling: V) -> Bool {
  last = @history.answers.last() else return false
  @start() < item and every rival: List<V> {
    if @falls_to(item, ceiling, rival) { rival[@start()] < plan_rules.value_of(last) }
  }
}

// It's a good ceiling for this waiting item of the window, and lower than its present one.
spec fn Plan.is_new_ceiling(self, at: Size, ceiling: V) -> Bool {
  @is_safe()
    and @first_waiting() <= at < @window.size
    and ceiling == ceiling
    and @lowest <= ceiling < @window[at].ceiling
}

// The item is under this ceiling from now on.
internal spec fn Plan.has_ceiling_under(self, item: Int, ceiling: V) -> Bool {
  0 <= item < @history.items.size and ceiling == ceiling and @history.items[item].ceiling <= ceiling
}

internal spec fn Plan.has_handed_out_under(self, item: Int, ceiling: V) -> Bool {
  if 0 <= item < @history.answers.size { plan_rules.value_of(@history.answers[item]) <= ceiling }
}

// Given a number, neither limit ever answers with NaN or with less.
spec fn Plan.has_only_good_answers(self) -> Bool {
  every gap: G {
    every value: V {
      if value == value {
        (if @rise_to(gap, value) is some(reach) { plan_rules.lets_hold(value, reach) })
          and if @fall_from(gap, value) is some(reach) { plan_rules.lets_hold(value, reach) }
      }
    }
  }
}

// What has been handed out is safe, and so is the way from there through the window.
internal spec fn Plan.is_safe(self) -> Bool {
  History { items, gaps, answers, .. } = @history
  start = @start()
  @lowest == @lowest
    and @has_only_good_answers()
    and items.size == @added
    and gaps.size == max(@added - 1, 0)
    and answers.size == @handed_out
    and @history.is_safe(@rise_to, @fall_from)
    and (if @handed_out > 0 {
      identical(@window[0].value, plan_rules.value_of(answers[start]))
    })
    and (every at, entry in @window {
      entry.value == entry.value
        and @lowest <= entry.value <= items[start + at].ceiling
        and identical(entry.ceiling, items[start + at].ceiling)
        and identical(entry.floor, items[start + at].floor)
        and rules.is_number(items[start + at])
    })
    and every at, gap in @gaps {
      identical(gap, gaps[start + at])
        and @rise_to(gap, @window[at].value) is some(reach)
        and @window[at + 1].value <= reach
    }
}

// As the window's item `at`, this entry is one step of the forward sweep from the one before.
spec fn Plan.is_risen_from(self, before: Entry<V>, at: Int, entry: Entry<V>) -> Bool {
  if not (0 <= at <= @gaps.size) { return false }
  is_at_ceiling = identical(entry.value, entry.ceiling)
    and entry.cause == @start() + at
    and identical(entry.cause_ceiling, entry.ceiling)
  if at == 0 { return @handed_out > 0 or is_at_ceiling }

  @rise_to(@gaps[at - 1], before.value) is some(reach)
    and plan_rules.lets_hold(before.value, reach)
    and if reach < entry.ceiling {
      identical(entry.value, reach)
        and entry.cause == before.cause
        and identical(entry.cause_ceiling, before.cause_ceiling)
    } else {
      is_at_ceiling
    }
}

spec fn Plan.has_risen(self) -> Bool {
  every at, entry in @window { @is_risen_from(@window[max(at - 1, 0)], at, entry) }
}

// These are the window's items from `first` on, swept again with a new ceiling for that one.
spec fn Plan.is_ramp_up(self, first: Size, ceiling: V, ramp: [Entry<V>]) -> Bool {
  first + ramp.size <= @window.size and every i, entry in ramp {
    at = first + i
    identical(entry.ceiling, if i == 0 { ceiling } else { @window[at].ceiling })
      and identical(entry.floor, @window[at].floor)
      and (if at > 0 { @fall_from(@gaps[at - 1], entry.value) is not none })
      and if @is_new_ceiling(first, ceiling) {
        entry.value == entry.value
          and @lowest <= entry.value
          and @is_risen_from(if i == 0 { @window[max(at - 1, 0)] } else { ramp[i - 1] }, at, entry)
      }
  }
}

// The ramp runs to the window's end, or to an item whose value and cause it leaves as they were.
spec fn Plan.is_rejoined(self, first: Size, ramp: [Entry<V>]) -> Bool {
  entry = ramp.last() else return false
  end = first + ramp.size
  end >= @window.size or identical(entry, Entry { ..@window[end - 1], ceiling: entry.ceiling })
}

// What the backward sweep has made of the window's first items, once it has crossed the gaps from
// `first` on.
spec fn Plan.is_swept_back_from(self, first: Int, entries: [Entry<V>]) -> Bool {
  entries.size <= @window.size and every at, entry in entries {
    if first <= at < entries.size - 1 {
      next = entries[at + 1]
      @fall_from(@gaps[at], next.value) is some(reach)
        and (if @is_safe() { plan_rules.lets_hold(next.value, reach) })
        and if reach < @window[at].value {
          Entry { ceiling, floor, .. } = @window[at]
          at >= @first_waiting()
            and identical(entry, Entry { ..next, value: reach, ceiling, floor })
        } else {
          identical(entry, @window[at])
        }
    } else {
      identical(entry, @window[at])
    }
  }
}

// The values are those of this list under the plan's limits, and the caller keeps their promise in
// it.
spec fn Plan.suits(self, whole: Whole<V, G>) -> Bool {
  (not @is_finished or whole.items.size == @added)
    and whole.is_exact(@rise_to, @fall_from)
    and rules.are_phases_of(whole.phases, whole.values, whole.causes)
    and plan_rules.keeps_promise(@lowest, whole.gaps, whole.values, @fall_from)
    and every value in whole.values { @lowest <= value }
}

// The plan could go on to be given this whole list.
internal spec fn Plan.could_become(self, whole: Whole<V, G>) -> Bool {
  @history.begins(whole.items, whole.gaps) and @suits(whole)
}

// Or it could be asked to lower some ceilings on the way.
spec fn Plan.could_lower_to(self, whole: Whole<V, G>) -> Bool {
  @history.begins_above(whole.items, whole.gaps) and @suits(whole)
}

// In the whole list, this item is held down by a ceiling that the plan would have to lower.
spec fn Plan.needs_lowering(self, at: Int, whole: Whole<V, G>) -> Bool {
  if not (0 <= at < whole.causes.size) { return false }
  cause = whole.causes[at]
  cause < @history.items.size
    and cause < whole.items.size
    and whole.items[cause].ceiling < @history.items[cause].ceiling
}

// None of the whole list's lower ceilings comes too late.
spec fn Plan.is_in_time(self, whole: Whole<V, G>) -> Bool {
  @handed_out == 0 or not @needs_lowering(@start(), whole)
}

// The whole list doesn't take this item of the window under this ceiling.
spec fn Plan.lowers_no_further(self, at: Size, ceiling: V, whole: Whole<V, G>) -> Bool {
  @could_lower_to(whole)
    and @start() + at < @added <= whole.items.size
    and ceiling == ceiling
    and ceiling <= whole.items[@start() + at].ceiling
}

// The window's first `count` items are the same in the whole list.
spec fn Plan.shares(self, count: Int, whole: Whole<V, G>) -> Bool {
  end = @start() + count
  end <= @history.items.size
    and end <= whole.items.size
    and every at in 0..end { identical(@history.items[at], whole.items[at]) }
}

// No later item of the whole list pulls this one down.
spec fn is_anchor<V: Ordered + Plain, G: Owned>(whole: Whole<V, G>, at: Int) -> Bool {
  0 <= at < whole.values.size and at < whole.risen.size and not (whole.values[at] < whole.risen[at])
}

spec fn Entry.has_cause<V: Ordered + Plain, G: Owned>(self, whole: Whole<V, G>, at: Int) -> Bool {
  0 <= at < whole.causes.size
    and @cause == whole.causes[at]
    and @cause < whole.items.size
    and identical(@cause_ceiling, whole.items[@cause].ceiling)
}

// The window's first `count` items are a part of the whole list's forward sweep.
spec fn Plan.follows(self, count: Int, whole: Whole<V, G>) -> Bool {
  start = @start()
  count <= @window.size and @added <= whole.risen.size and every at in 0..count {
    identical(@window[at].value, whole.risen[start + at])
      and if is_anchor(whole, start + at) { @window[at].has_cause(whole, start + at) }
  }
}

// The answers so far are the whole list's, and no later item pulls down the last of them.
spec fn Plan.has_answered(self, whole: Whole<V, G>) -> Bool {
  @history.agrees(whole.items, whole.values, whole.causes)
    and (@handed_out == 0 or is_anchor(whole, @start()))
}

// The first `closed` of the whole list's phases have ended before the item `at`, and the next is
// open there.
spec fn is_open_at<V: Ordered + Plain, G: Owned>(
  open: phases.Open?,
  closed: Int,
  at: Int,
  whole: Whole<V, G>,
) -> Bool {
  if open is some(current) {
    0 <= closed < whole.phases.size
      and current.phase.last == at
      and current.is_start_of(whole.phases[closed], whole.causes)
  } else {
    closed == 0 and at == 0
  }
}

spec fn Plan.follows_phases(self, whole: Whole<V, G>) -> Bool {
  @history.has_phases(whole.phases, @is_finished)
    and if @is_finished {
      @open is none and @handed_out == @added
    } else {
      is_open_at(@open, @history.phases.size, @start(), whole)
    }
}

// Whatever is added later, or lowered in time, what has been handed out is what the whole list
// gives.
internal spec fn Plan.is_right(self) -> Bool {
  @is_safe() and @has_risen() and @has_checked_unsettled() and every whole: Whole<V, G> {
    if @could_lower_to(whole) {
      @follows(@first_waiting(), whole)
        and if @is_in_time(whole) { @has_answered(whole) and @follows_phases(whole) }
    }
  }
}

// These are the whole list's values and causes, from the item `start` on.
spec fn are_final<V: Ordered + Plain, G: Owned>(
  entries: [Entry<V>],
  first: Int,
  whole: Whole<V, G>,
  start: Int,
) -> Bool {
  0 <= first
    and 0 <= start
    and start + entries.size <= whole.values.size
    and every at in first..entries.size {
      identical(entries[at].value, whole.values[start + at])
        and entries[at].has_cause(whole, start + at)
    }
}

// The whole list's backward sweep can start afresh from the last of the window's first items.
spec fn Plan.is_anchored(self, count: Size, whole: Whole<V, G>) -> Bool {
  @is_safe()
    and @could_lower_to(whole)
    and @shares(count, whole)
    and @follows(max(count, @first_waiting()), whole)
    and @has_answered(whole)
    and (count == 0 or is_anchor(whole, @start() + count - 1))
}

// The whole list needs no ceiling lowered, so all of the window is a part of its forward sweep.
spec fn Plan.is_part_of(self, whole: Whole<V, G>) -> Bool {
  @is_safe() and @could_become(whole) and @follows(@window.size, whole)
}

internal spec fn Plan.is_set_up_like(self, other: Plan<V, G>) -> Bool {
  identical(@lowest, other.lowest)
    and identical(@rise_to, other.rise_to)
    and identical(@fall_from, other.fall_from)
}

// The plan's limits answer as these do, at every gap and for every value.
internal spec fn Plan.has_limits(
  self,
  rise_to: pure fn(G, V) -> V? uses nothing,
  fall_from: pure fn(G, V) -> V? uses nothing,
) -> Bool {
  every gap: G {
    every value: V {
      identical(@rise_to(gap, value), rise_to(gap, value))
        and identical(@fall_from(gap, value), fall_from(gap, value))
    }
  }
}

// The plan could go on to be given this list, or has been given all of it and finished.
internal spec fn Plan.could_be_given(self, items: [Item<V>], gaps: [G]) -> Bool {
  @history.begins(items, gaps)
    and (not @is_finished or items.size == @added)
    and every item in items { @lowest <= item.ceiling }
}

internal spec fn Plan.agrees(self, items: [Item<V>], profile: Profile<V>) -> Bool {
  @history.agrees(items, profile.values, profile.causes)
    and @history.has_phases(profile.phases, @is_finished)
}

// These are the whole list's items from the window's start, and its phases have been followed that
// far.
spec fn Plan.can_close(self, entries: [Entry<V>], whole: Whole<V, G>) -> Bool {
  rules.are_phases_of(whole.phases, whole.values, whole.causes)
    and whole.causes.size == whole.values.size
    and (every entry in entries { entry.value == entry.value })
    and are_final(entries, 0, whole, @start())
    and is_open_at(@open, @history.phases.size, @start(), whole)
}

// These phases are the next to be handed out, and end before this item of the window.
spec fn Plan.has_closed(self, closed: [Phase], at: Int, whole: Whole<V, G>) -> Bool {
  done = @history.phases.size
  is_open_at(@open, done + closed.size, @start() + at, whole)
    and done + closed.size <= whole.phases.size
    and every i, phase in closed {
      phase == whole.phases[done + i] and phase.last < @start() + at
    }
}

// The whole list goes on with the lowest ceiling, after a gap that allows no fall to it.
spec fn Plan.has_worst_next(self, whole: Whole<V, G>) -> Bool {
  0 < @added < whole.items.size
    and @added <= whole.gaps.size
    and identical(whole.items[@added].ceiling, @lowest)
    and identical(@fall_from(whole.gaps[@added - 1], @lowest), some(@lowest))
}

// The whole list is down to the lowest ceiling by the item before `end`. A take may find that from
// a value that's only equal to the lowest, as 0.0 is to -0.0.
spec fn Plan.is_lowest_by(self, end: Int, whole: Whole<V, G>) -> Bool {
  0 < end <= whole.values.size
    and whole.values[end - 1] <= @lowest
    and plan_rules.treats_equals_alike(whole.gaps, whole.values, @fall_from)
}

// Each of these items has a cause that comes after them all.
spec fn are_caused_later<V: Ordered + Plain, G: Owned>(
  first: Int,
  end: Int,
  whole: Whole<V, G>,
) -> Bool {
  0 <= first and every at in first..end { at < whole.causes.size and whole.causes[at] >= end }
}

// If that happened by the last item added, each of the window's items from `first` on would have a
// cause that's yet to come.
spec fn Plan.could_all_change(self, first: Size) -> Bool {
  every whole: Whole<V, G> {
    if @is_part_of(whole) and @is_lowest_by(@added, whole) {
      are_caused_later(@start() + first, @added, whole)
    }
  }
}

// The same still goes for the items that the last take left waiting.
spec fn Plan.has_checked_unsettled(self) -> Bool {
  @checked <= @added and every whole: Whole<V, G> {
    if @could_become(whole) and @is_lowest_by(@checked, whole) {
      are_caused_later(@handed_out, @checked, whole)
    }
  }
}

// No item that waits is settled, since a later item could still become its cause.
spec fn Plan.has_none_settled(self) -> Bool {
  every whole: Whole<V, G> {
    if @could_become(whole)
        and @has_worst_next(whole)
        and plan_rules.treats_equals_alike(whole.gaps, whole.values, @fall_from) {
      are_caused_later(@handed_out, @added, whole)
    }
  }
}

// A take or a finish names a gap whose limit is bad at a value that it may be asked about, or else
// the gap after the last item that was handed out.
spec fn Plan.is_to_blame(self, problem: PlanProblem) -> Bool {
  History { items, gaps, .. } = @history
  match problem {
    :bad_fall(gap) => gap < gaps.size and gap + 1 < items.size and any value: V {
      @lowest <= value <= items[gap + 1].ceiling and @fall_from(gaps[gap], value) is none
    }
    :broken_promise(gap) => gap == @handed_out - 1
    else => false
  }
}

// An item's cause is also that of each item on the way ahead to it.
proof fn cause_is_passed_back<V: Ordered + Plain, G: Owned>(
  whole: Whole<V, G>,
  first: Int,
  at: Int,
) {
  claim if rules.are_passed_on(whole.items, whole.risen, whole.values, whole.causes)
      and 0 <= first <= at < whole.causes.size
      and at <= whole.causes[first] {
    whole.causes[at] == whole.causes[first]
  }

  if 0 <= first < at { cause_is_passed_back(whole, first, at - 1) }
}

// The whole list's forward sweep crosses the same gaps as the window's, under the same first
// `count` ceilings. The lemma below asks for just this, and not for is_right, since it's proved
// even in a program that starts no plan. There a proof can't follow a stored function that's passed
// on.
spec fn Plan.rises_like(self, count: Int, whole: Whole<V, G>) -> Bool {
  Whole { items, risen, values, causes, .. } = whole
  start = @start()
  rules.are_passed_on(items, risen, values, causes)
    and 0 <= count <= @window.size
    and @added <= items.size
    and (items.size == 0 or identical(risen[0], items[0].ceiling))
    and (every at in 0..count { identical(@window[at].ceiling, items[start + at].ceiling) })
    and every at, gap in @gaps {
      here = start + at
      plan_rules.is_full_step(
        risen[here],
        risen[here + 1],
        @rise_to(gap, risen[here]),
        items[here + 1].ceiling,
      ) and if values[here] < risen[here] { values[here + 1] <= values[here] }
    }
}

// The forward sweeps agree for as long as the items do.
proof fn follows_while_shared<V: Ordered + Plain, G: Owned>(
  plan: Plan<V, G>,
  count: Int,
  whole: Whole<V, G>,
) {
  require plan.has_risen(), plan.rises_like(count, whole)
  require plan.follows(plan.first_waiting(), whole)
  claim plan.follows(count, whole)

  if count > plan.first_waiting() { follows_while_shared(plan, count - 1, whole) }
}

// A later item that pulls down the window's first one also pulls down each on the way to it. That's
// so even if the whole list's forward sweep differs from the window's, under its lower ceilings.
proof fn ramp_is_under_window<V: Ordered + Plain, G: Owned>(
  plan: Plan<V, G>,
  at: Int,
  whole: Whole<V, G>,
) {
  require plan.has_risen(), plan.rises_like(0, whole), plan.follows(1, whole)
  require 0 <= at < plan.window.size, plan.start() + at < whole.causes[plan.start()]
  require every i, entry in plan.window { whole.items[plan.start() + i].ceiling <= entry.ceiling }
  claim whole.causes[plan.start() + at] == whole.causes[plan.start()]
  claim whole.values[plan.start() + at] < plan.window[at].value

  if at > 0 { ramp_is_under_window(plan, at - 1, whole) }
}
