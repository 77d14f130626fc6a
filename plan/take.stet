// How a take finds the items that are settled, and how it and the finish hand items out.
part of lookahead

// How many of the window's items are settled. The worst that can come is the lowest ceiling, after
// a gap that allows no fall. It would become the cause of each item that it pulled down, and it
// stops at the first that it doesn't. Nothing can get past that item to those before it.
fn Plan.count_settled(self) -> Size fails PlanProblem {
  claim if succeeds { result <= @window.size }
  claim if succeeds and result > 0 and @is_safe() { @is_out_of_later_reach(result) }
  claim if succeeds and @has_checked_unsettled() {
    @could_all_change(max(result, @first_waiting()))
  }

  claim if fails problem {
    problem is :bad_fall(_) and if @is_safe() { @is_to_blame(problem) }
  }

  var worst = @lowest
  for at in reverse @first_waiting()..@window.size {
    invariant if @is_safe() { @is_worst_at(at, worst) }
    invariant @could_all_change(at)

    if at < @gaps.size { worst = @fall_across(at, worst) }
    if @window[at].value <= worst { return at + 1 }

    // The last take started here from the same worst value, and left no settled item waiting.
    if @start() + at + 1 == @checked and worst <= @lowest {
      proof checked_items_still_wait(self, at, worst)
      return 0
    }
  }

  0
}

// Hands out those that still wait among the window's first `count` items.
fn Plan.hand_out(edit self, count: Size) -> Batch<V> fails PlanProblem {
  require count <= @window.size
  claim if fails { identical(self, old self) }
  claim if fails problem {
    if @is_safe() { @is_to_blame(problem) }
  }

  claim if succeeds { identical(@history, (old @history).handing_out(result)) }
  claim if succeeds {
    @handed_out == max(old @handed_out, (old self).start() + count)
  }

  claim if (old self).is_safe() { @is_safe() }
  claim if (old self).has_risen() { @has_risen() }
  claim if (old self).has_good_gaps() { @has_good_gaps() }
  claim every whole: Whole<V, G> {
    if (old self).follows(max(count, (old self).first_waiting()), whole) and succeeds {
      @follows(@first_waiting(), whole)
    }
  }

  claim every whole: Whole<V, G> {
    if (old self).is_anchored(count, whole) { succeeds and @has_answered(whole) }
  }

  claim every whole: Whole<V, G> {
    if (old self).is_anchored(count, whole) and (old self).follows_phases(whole) {
      @follows_phases(whole)
    }
  }

  if count <= @first_waiting() { return Batch {} }
  entries = @swept_back(count)

  start = @start()
  (first, next) = (@first_waiting(), @handed_out)
  batch = Batch {
    answers: List.filled_by(count - first, at => entries[first + at].answer(next + at)),
    phases: @close_phases(entries),
  }

  @peak_size = max(@peak_size, @window.size)
  @window.remove_range(0, count - 1)
  @gaps.remove_range(0, count - 1)
  @handed_out = start + count
  @history = proof_only(@history.handing_out(batch))

  // The room that a long wait needed is given back. Doing so at every take would make each add that
  // followed one copy the window.
  if @window.size < @peak_size / 4 {
    @window.shrink_to_fit()
    @gaps.shrink_to_fit()
    @peak_size = @window.size
  }

  batch
}

// The first `count` items of the window, each pulled down enough to fall in time for the next.
fn Plan.swept_back(self, count: Size) -> List<Entry<V>> fails PlanProblem {
  require count <= @window.size
  claim if succeeds { result.size == count }
  claim if succeeds { @is_swept_back_from(0, result) }
  claim if fails problem {
    if @is_safe() { @is_to_blame(problem) }
  }

  claim every whole: Whole<V, G> {
    if @is_anchored(count, whole) { succeeds and are_final(result, 0, whole, @start()) }
  }

  var entries = copy @window[..count]
  for at in reverse 0..count - 1 {
    invariant @is_swept_back_from(at, entries)
    invariant if @is_safe() {
      every entry in entries { entry.value == entry.value and @lowest <= entry.value }
    }

    invariant every whole: Whole<V, G> {
      if @is_anchored(count, whole) { are_final(entries, max(at, 0), whole, @start()) }
    }

    reach = @fall_across(at, entries[at + 1].value)
    if reach < entries[at].value {
      if at < @first_waiting() { fail :broken_promise(@start()) }
      entries[at] = entries[at].held_by(entries[at + 1], reach)
    }
  }

  entries
}

// The most that the value may be before one of the window's gaps, given the value after it.
fn Plan.fall_across(self, at: Size, after: V) -> V fails PlanProblem {
  require at < @gaps.size
  claim if fails problem {
    if @is_safe() and @lowest <= after <= @window[at + 1].value { @is_to_blame(problem) }
  }

  @limits.fall_from(@gaps[at], after) else fail :bad_fall(@start() + at)
}

// Carries the open phase along the window's first items, once they're swept back, and returns the
// phases that end on the way.
fn Plan.close_phases(edit self, entries: [Entry<V>]) -> List<Phase> {
  require 0 < entries.size <= @window.size
  claim every whole: Whole<V, G> {
    if (old self).can_close(entries, whole) { @has_closed(result, entries.size - 1, whole) }
  }

  start = @start()
  var closed = List<Phase>()
  for at in 0..entries.size - 1 {
    invariant every whole: Whole<V, G> {
      if (old self).can_close(entries, whole) { @has_closed(closed, at, whole) }
    }

    next = phases.across(entries[at].settled(start + at), entries[at + 1].settled(start + at + 1))
    if @open is some(open) {
      joined = open.joined(next)
      if joined is none { closed.push(open.phase) }
      @open = joined else next
    } else {
      @open = next
    }
  }

  closed
}
