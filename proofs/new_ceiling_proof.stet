// Why a new ceiling keeps the promises. These are the workings behind plan/new_ceiling.stet.
part of lookahead

// The ceiling is a good one for this waiting item of the window, and lower than its present one.
spec fn Plan.is_new_ceiling(self, at: Size, ceiling: V) -> Bool {
  @is_safe()
    and @first_waiting() <= at < @window.size
    and ceiling == ceiling
    and @lowest <= ceiling < @window[at].ceiling
}

// The ramp is the window's items from `first` on, swept again with a new ceiling for that one.
spec fn Plan.is_ramp_up(self, first: Size, ceiling: V, ramp: [Entry<V>]) -> Bool {
  first + ramp.size <= @window.size and every i, entry in ramp {
    at = first + i
    identical(entry.ceiling, if i == 0 { ceiling } else { @window[at].ceiling })
      and identical(entry.floor, @window[at].floor)
      and (if at > 0 { @limits.fall_from(@gaps[at - 1], entry.value) is not none })
      and if @is_new_ceiling(first, ceiling) {
        entry.value == entry.value
          and @lowest <= entry.value
          and @is_risen_from(if i == 0 { @window[max(at - 1, 0)] } else { ramp[i - 1] }, at, entry)
      }
  }
}

// The ramp runs to the window's end, or to an item whose value and cause it leaves as they were.
spec fn Plan.is_rejoined(self, first: Size, ramp: [Entry<V>]) -> Bool {
  entry = ramp.last() else return false
  end = first + ramp.size
  end >= @window.size or identical(entry, Entry { ..@window[end - 1], ceiling: entry.ceiling })
}

// The whole list doesn't take this item of the window under this ceiling.
spec fn Plan.lowers_no_further(self, at: Size, ceiling: V, whole: Whole<V, G>) -> Bool {
  @could_lower_to(whole)
    and @start() + at < @added <= whole.items.size
    and ceiling == ceiling
    and ceiling <= whole.items[@start() + at].ceiling
}

// This ceiling for the window's item `last` wouldn't become the cause of the last item handed out.
spec fn Plan.spares_last_handed_out(self, last: Size, ceiling: V) -> Bool {
  if @handed_out > 0 and @has_risen() {
    every whole: Whole<V, G> {
      if @lowers_no_further(last, ceiling, whole) and @follows(1, whole) {
        whole.causes[@start()] != @start() + last
      }
    }
  }
}

// `most` is the most that the window's item `at` can have, and still fall to this ceiling by its
// item `last`. No way down has it higher, and given the promise, the ceiling takes it no lower.
spec fn Plan.is_on_way_down(self, at: Int, most: V, last: Size, ceiling: V) -> Bool {
  here = @start() + at
  0 <= at <= last < @window.size
    and (if at == last { identical(most, ceiling) })
    and most == most
    and @lowest <= most
    and (every rival: List<V> {
      if @falls_to(@start() + last, ceiling, rival) { rival[here] <= most }
    })
    and every whole: Whole<V, G> {
      if @lowers_no_further(last, ceiling, whole) and whole.causes[here] == @start() + last {
        most <= whole.values[here]
      }
    }
}

// If a new ceiling would pull down the last item handed out, its way down is under the window all
// along. So the look back can stop at the first item that it isn't under.
proof fn way_down_is_under_window<V: Ordered + Plain, G: Owned>(
  plan: Plan<V, G>,
  at: Int,
  most: V,
  last: Size,
  ceiling: V,
) {
  require 0 <= at < last < plan.window.size
  require if plan.is_new_ceiling(last, ceiling) { plan.is_on_way_down(at + 1, most, last, ceiling) }
  claim every whole: Whole<V, G> {
    if plan.is_new_ceiling(last, ceiling)
        and plan.has_risen()
        and plan.lowers_no_further(last, ceiling, whole)
        and plan.follows(1, whole)
        and whole.causes[plan.start()] == plan.start() + last {
      most < plan.window[at + 1].value
    }
  } by {
    ramp_is_under_window(plan, at, whole)
  }
}

// A later item that pulls down the window's first one also pulls down each on the way to it. That's
// so even if the whole list's forward sweep differs from the window's, under its lower ceilings.
proof fn ramp_is_under_window<V: Ordered + Plain, G: Owned>(
  plan: Plan<V, G>,
  at: Int,
  whole: Whole<V, G>,
) {
  require plan.has_risen(), plan.rises_like(0, whole), plan.follows(1, whole)
  require 0 <= at < plan.window.size, plan.start() + at < whole.causes[plan.start()]
  require every i, entry in plan.window { whole.items[plan.start() + i].ceiling <= entry.ceiling }
  claim whole.causes[plan.start() + at] == whole.causes[plan.start()]
  claim whole.values[plan.start() + at] < plan.window[at].value

  if at > 0 { ramp_is_under_window(plan, at - 1, whole) }
}
