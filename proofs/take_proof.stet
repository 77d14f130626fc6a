// Why a take and the finish keep the promises. These are the workings behind plan/take.stet.
part of lookahead

// --- Finding what's settled ---

// The whole list needs no ceiling lowered, so all of the window is a part of its forward sweep.
spec fn Plan.is_part_of(self, whole: Whole<V, G>) -> Bool {
  @is_safe() and @could_become(whole) and @follows(@window.size, whole)
}

// The whole list is down to the lowest ceiling by the item before `end`. A take may find that from
// a value that's only equal to the lowest, as 0.0 is to -0.0.
spec fn Plan.is_lowest_by(self, end: Int, whole: Whole<V, G>) -> Bool {
  0 < end <= whole.values.size
    and whole.values[end - 1] <= @lowest
    and plan_rules.treats_equals_alike(whole.gaps, whole.values, @limits)
}

// Only a new ceiling could pull down the last of the window's first `count` items.
spec fn Plan.is_out_of_later_reach(self, count: Size) -> Bool {
  every whole: Whole<V, G> {
    if @could_lower_to(whole) and @follows(count, whole) {
      is_anchor(whole, @start() + count - 1) or @needs_lowering(@start() + count - 1, whole)
    }
  }
}

// `worst` is the least that later items can pull the window's item `at` down to, and it's under
// that item's value. Just past the window, it's the lowest ceiling.
spec fn Plan.is_worst_at(self, at: Int, worst: V) -> Bool {
  if not (0 <= at < @window.size) { return identical(worst, @lowest) }
  worst == worst
    and @lowest <= worst < @window[at].value
    and @is_no_worse_than(at, worst)
    and @comes_down_to(at, worst)
}

// Given the promise, only a new ceiling can let a later item take the window's item `at` under
// `worst`.
spec fn Plan.is_no_worse_than(self, at: Int, worst: V) -> Bool {
  here = @start() + at
  0 <= at < @window.size and every whole: Whole<V, G> {
    if @could_lower_to(whole) {
      whole.causes[here] < here or @needs_lowering(here, whole) or worst <= whole.values[here]
    }
  }
}

// A whole list that's down to the lowest ceiling by the last item added has `worst` at the window's
// item `at`.
spec fn Plan.comes_down_to(self, at: Int, worst: V) -> Bool {
  0 <= at < @window.size and every whole: Whole<V, G> {
    if @is_part_of(whole) and @is_lowest_by(@added, whole) { worst == whole.values[@start() + at] }
  }
}

// If a whole list were down to the lowest ceiling by the last item added, each of the window's
// items from `first` on would have a cause that's yet to come.
spec fn Plan.could_all_change(self, first: Size) -> Bool {
  every whole: Whole<V, G> {
    if @is_part_of(whole) and @is_lowest_by(@added, whole) {
      are_caused_later(@start() + first, @added, whole)
    }
  }
}

// If a whole list were down to the lowest ceiling by the last item that a take has checked, each
// checked item that still waits would have a later cause.
spec fn Plan.has_checked_unsettled(self) -> Bool {
  @checked <= @added and every whole: Whole<V, G> {
    if @could_become(whole) and @is_lowest_by(@checked, whole) {
      are_caused_later(@handed_out, @checked, whole)
    }
  }
}

// If the worst value is still the lowest ceiling at the last item that was checked, none of the
// checked items has settled since.
proof fn checked_items_still_wait<V: Ordered + Plain, G: Owned>(
  plan: Plan<V, G>,
  at: Int,
  worst: V,
) {
  require plan.first_waiting() <= at < plan.window.size, plan.start() + at + 1 == plan.checked
  require worst <= plan.lowest, plan.could_all_change(at), plan.comes_down_to(at, worst)
  claim every whole: Whole<V, G> {
    if plan.has_checked_unsettled()
        and plan.is_part_of(whole)
        and plan.is_lowest_by(plan.added, whole) {
      are_caused_later(plan.handed_out, plan.added, whole)
    }
  } by {
    here = plan.start() + at
    prove every earlier in plan.handed_out..here {
      whole.causes[earlier] == whole.causes[here]
    } by {
      cause_is_passed_back(whole, earlier, here)
    }
  }
}

// --- Handing out ---

// The window's first `count` items are the same in the whole list.
spec fn Plan.shares(self, count: Int, whole: Whole<V, G>) -> Bool {
  end = @start() + count
  end <= @history.items.size
    and end <= whole.items.size
    and every at in 0..end { identical(@history.items[at], whole.items[at]) }
}

// The whole list's backward sweep can start afresh from the last of the window's first items.
spec fn Plan.is_anchored(self, count: Size, whole: Whole<V, G>) -> Bool {
  @is_safe()
    and @could_lower_to(whole)
    and @shares(count, whole)
    and @follows(max(count, @first_waiting()), whole)
    and @has_answered(whole)
    and (count == 0 or is_anchor(whole, @start() + count - 1))
}

// What the backward sweep has made of the window's first items, once it has crossed the gaps from
// `first` on.
spec fn Plan.is_swept_back_from(self, first: Int, entries: [Entry<V>]) -> Bool {
  entries.size <= @window.size and every at, entry in entries {
    if first <= at < entries.size - 1 {
      next = entries[at + 1]
      @limits.fall_from(@gaps[at], next.value) is some(reach)
        and (if @is_safe() { plan_rules.lets_hold(next.value, reach) })
        and if reach < @window[at].value {
          Entry { ceiling, floor, .. } = @window[at]
          at >= @first_waiting()
            and identical(entry, Entry { ..next, value: reach, ceiling, floor })
        } else {
          identical(entry, @window[at])
        }
    } else {
      identical(entry, @window[at])
    }
  }
}

// From `first` on, the entries have the whole list's values and causes. They begin at its item
// `start`.
spec fn are_final<V: Ordered + Plain, G: Owned>(
  entries: [Entry<V>],
  first: Int,
  whole: Whole<V, G>,
  start: Int,
) -> Bool {
  0 <= first
    and 0 <= start
    and start + entries.size <= whole.values.size
    and every at in first..entries.size {
      identical(entries[at].value, whole.values[start + at])
        and entries[at].has_cause(whole, start + at)
    }
}

// The entries are the whole list's items from the window's start, and its phases have been followed
// that far.
spec fn Plan.can_close(self, entries: [Entry<V>], whole: Whole<V, G>) -> Bool {
  rules.are_phases_of(whole.phases, whole.values, whole.causes)
    and whole.causes.size == whole.values.size
    and (every entry in entries { entry.value == entry.value })
    and are_final(entries, 0, whole, @start())
    and is_open_at(@open, @history.phases.size, @start(), whole)
}

// These phases are the next to be handed out, and end before this item of the window.
spec fn Plan.has_closed(self, closed: [Phase], at: Int, whole: Whole<V, G>) -> Bool {
  done = @history.phases.size
  is_open_at(@open, done + closed.size, @start() + at, whole)
    and done + closed.size <= whole.phases.size
    and every i, phase in closed {
      phase == whole.phases[done + i] and phase.last < @start() + at
    }
}

// A list that needs no ceiling lowered follows all of the window.
proof fn window_is_part_of_whole<V: Ordered + Plain, G: Owned>(plan: Plan<V, G>) {
  claim every whole: Whole<V, G> {
    if plan.is_right() and plan.could_become(whole) { plan.is_part_of(whole) }
  } by {
    follows_while_shared(plan, plan.window.size, whole)
  }
}

// A new ceiling that's in time for the items going out is in time for those that went before.
proof fn settled_items_are_anchored<V: Ordered + Plain, G: Owned>(plan: Plan<V, G>, count: Size) {
  require count <= plan.window.size
  require if count > 0 and plan.is_safe() { plan.is_out_of_later_reach(count) }
  claim every whole: Whole<V, G> {
    if plan.is_right() and plan.could_lower_to(whole) and plan.shares(count, whole) {
      plan.follows(count, whole)
        and if count > 0 and not plan.needs_lowering(plan.start() + count - 1, whole) {
          plan.is_anchored(count, whole) and plan.follows_phases(whole)
        }
    }
  } by {
    follows_while_shared(plan, count, whole)
    cause_is_passed_back(whole, plan.start(), plan.start() + count - 1)
  }
}

// If the list ends with the window, nothing pulls its last item down.
proof fn last_item_is_anchored<V: Ordered + Plain, G: Owned>(plan: Plan<V, G>) {
  claim every whole: Whole<V, G> {
    if plan.is_right() and plan.could_become(whole) and whole.items.size == plan.added {
      plan.is_anchored(plan.window.size, whole) and plan.follows_phases(whole)
    }
  } by {
    follows_while_shared(plan, plan.window.size, whole)
  }
}

// The forward sweeps agree for as long as the items do.
proof fn follows_while_shared<V: Ordered + Plain, G: Owned>(
  plan: Plan<V, G>,
  count: Int,
  whole: Whole<V, G>,
) {
  require plan.has_risen(), plan.rises_like(count, whole)
  require plan.follows(plan.first_waiting(), whole)
  claim plan.follows(count, whole)

  if count > plan.first_waiting() { follows_while_shared(plan, count - 1, whole) }
}

// Once every item has been handed out, the open phase is the whole list's last.
proof fn open_phase_is_last<V: Ordered + Plain, G: Owned>(plan: Plan<V, G>) {
  require plan.handed_out == plan.added
  claim every whole: Whole<V, G> {
    if plan.could_lower_to(whole)
        and whole.items.size == plan.added
        and plan.follows_phases(whole) {
      whole.phases == plan.history.phases + if plan.open is some(open) { [open.phase] } else { [] }
    }
  }
}
