// Plans a list that's still arriving. Adding an item takes one step of the forward sweep, and the
// backward sweep runs over just the items that are being handed out.
//
// This file has the plan and its calls. The types that they return and their workings are in plan/,
// and the words of their claims are in plan_promises.stet.
part of lookahead

// G is what each gap brings, such as its Amounts or a distance.
pub type Plan<V: Ordered + Plain, G: Owned> {
  lowest: V,
  internal readonly limits: Limits<V, G>,

  // The last item that was handed out, if any, and those that wait. Each is as high as its own
  // ceiling and those before it allow.
  window: List<Entry<V>> = [],
  gaps: List<G> = [],
  peak_size: Size = 0,  // The most that a take has found in the window, since it last shrank.

  added: Size = 0,
  handed_out: Size = 0,

  // How many items, from the plan's start, a take has checked since the latest new ceiling. Those
  // of them that still wait weren't settled then.
  checked: Size = 0,

  open: phases.Open? = none,  // The phase that ends at the last item handed out.
  is_finished: Bool = false,

  // This is only for the claims, and takes no memory.
  history: ProofOnly<History<V, G>> = proof_only(History {}),
}
  where gaps.size == max(window.size - 1, 0),
    handed_out <= added,
    window.size == added - max(handed_out - 1, 0)

// The claims on starting are in proved_plan.stet. Here they couldn't be proved in a program that
// never starts a plan, since proofs can't read a stored function that only unused code makes.

// Starts a plan for Ints, F64s or F32s, whose gaps each bring two fixed amounts. No item may have a
// ceiling under `lowest`.
pub fn start_plan<V: Level>(lowest: V) -> Plan<V, Amounts<V>> fails PlanProblem {
  empty_plan(lowest, Limits { rise_to: rise_by_amount, fall_from: fall_by_amount })
}

// Starts a plan whose limits depend on the value. The functions are like highest_by's, but are
// given what the gap brought, and not its number. They may be asked, repeatedly, about any value
// from `lowest` up to the item's ceiling.
pub fn start_plan_by<V: Ordered + Plain, G: Owned>(
  lowest: V,
  take rise_to: fn(G, V) -> V,
  take fall_from: fn(G, V) -> V,
) -> Plan<V, G> fails PlanProblem {
  empty_plan(lowest, Limits { rise_to: ask(rise_to, _, _), fall_from: ask(fall_from, _, _) })
}

const first_room = 8

fn empty_plan<V: Ordered + Plain, G: Owned>(lowest: V, take limits: Limits<V, G>) -> Plan<V, G>
    fails PlanProblem {
  if lowest != lowest { fail :lowest_not_a_number }

  // A short plan would otherwise spend much of its time growing these lists from nothing.
  var plan = Plan { lowest, limits }
  plan.window.reserve(first_room)
  plan.gaps.reserve(first_room)
  plan
}

// The number of items that have been added, and not yet handed out.
pub fn Plan.waiting(self) -> Size {
  claim if @is_safe() { result == @history.items.size - @history.answers.size }

  @added - @handed_out
}

// Adds the next item, and the gap before it. The first item has no such gap, so there it's ignored.
pub fn Plan.add(edit self, item: Item<V>, take gap: G? = none) fails PlanProblem {
  claim if fails { identical(self, old self) }
  claim if fails problem { (old self).is_refusal(problem, item, gap) }
  claim if succeeds { (old self).can_add(item, gap) }
  claim if succeeds { identical(@history, (old @history).adding(item, gap)) }
  claim if (old self).is_safe() { @is_safe() }
  claim if (old self).is_right() { @is_right() }
  claim if (old self).has_good_gaps() { @has_good_gaps() }

  spec history = @history.adding(item, gap)
  number = @added
  if @is_finished { fail :finished }
  if has_nan(item) { fail :not_a_number(number) }
  if item.ceiling < @lowest { fail :under_lowest(number) }

  var entry = at_ceiling(number, item.ceiling, item.floor)
  if @window.last() is some(before) {
    brought = take gap else fail :missing_gap(number - 1)
    entry = @step_forward(before, brought, entry) catch bad { fail bad.as_plan_problem(number - 1) }

    // A take may try a fall to the lowest ceiling across any gap.
    if @limits.fall_from(brought, @lowest) is none { fail :bad_fall(number - 1) }
    @gaps.push(brought)
  }

  @window.push(entry)
  @added += 1
  @history = proof_only(history)
}

// Lowers the ceiling of an item that's still waiting, as if it had been added with this one. A
// ceiling that's no lower than the item's present one changes nothing, and one that would
// change a value that has been handed out is refused.
pub fn Plan.lower_ceiling(edit self, item: Int, ceiling: V) fails LowerProblem {
  claim if fails { identical(self, old self) }
  claim if fails problem {
    if @is_safe() { @is_refusal_to_lower(problem, item, ceiling) }
  }

  claim if succeeds {
    not @is_finished
      and @handed_out <= item < @added
      and ceiling == ceiling
      and not (ceiling < @lowest)
  }

  claim if succeeds and (old self).is_safe() {
    identical(@history, (old @history).lowering(item, ceiling))
      and (ceiling < (old @history).items[item].ceiling or identical(self, old self))
  }

  claim if (old self).is_safe() and (old self).has_risen() { @is_safe() and @has_risen() }
  claim if (old self).is_right() { @is_right() }
  claim if (old self).has_good_gaps() { @has_good_gaps() }

  if @is_finished { fail :finished }
  if item < 0 or item >= @added { fail :not_added(item) }
  if item < @handed_out { fail :handed_out(item) }
  if ceiling != ceiling { fail :not_a_number(item) }
  if ceiling < @lowest { fail :under_lowest(item) }

  at = item - @start()
  if ceiling >= @window[at].ceiling { return }
  ramp = @ramp_up(at, ceiling)
  if not @can_fall_to(at, ceiling) { fail :too_late(item) }
  @window[at..at + ramp.size].copy_from(ramp)
  @checked = 0
  @history = proof_only(@history.lowering(item, ceiling))
}

// Hands out the items whose value and cause no later item could change.
pub fn Plan.take_settled(edit self) -> Batch<V> fails PlanProblem {
  claim if fails { identical(self, old self) }
  claim if succeeds { identical(@history, (old @history).handing_out(result)) }
  claim if (old self).is_safe() { @is_safe() }
  claim if (old self).is_right() { @is_right() }
  claim if (old self).has_good_gaps() { @has_good_gaps() }
  claim if succeeds and (old self).is_right() { @has_none_settled() }
  claim if fails problem {
    if @is_safe() { @is_to_blame(problem) }
  }

  claim if fails :broken_promise(_) and @is_right() {
    every whole: Whole<V, G> { not @could_become(whole) }
  }

  count = @count_settled()
  proof window_is_part_of_whole(self)
  proof settled_items_are_anchored(self, count)
  batch = @hand_out(count)
  @checked = @added
  batch
}

// Ends the list, and hands out all that's left.
pub fn Plan.finish(edit self) -> Batch<V> fails PlanProblem {
  claim if fails { identical(self, old self) }
  claim if succeeds { identical(@history, (old @history).handing_out(result)) }
  claim if succeeds { @is_finished and @waiting() == 0 }
  claim if (old self).is_safe() { @is_safe() }
  claim if (old self).is_right() { @is_right() }
  claim if (old self).has_good_gaps() { @has_good_gaps() }
  claim if fails problem {
    if @is_safe() { @is_to_blame(problem) }
  }

  claim if fails and @is_right() {
    every whole: Whole<V, G> { not (@could_become(whole) and whole.items.size == @added) }
  }

  proof last_item_is_anchored(self)
  spec history = @history
  var batch = @hand_out(@window.size)
  proof open_phase_is_last(self)
  if @open.take() is some(open) { batch.phases.push(open.phase) }
  @is_finished = true
  @history = proof_only(history.handing_out(batch))

  // The proof is found without these steps, but only by a long search.
  prove if (old self).is_right() { @is_safe() and @has_risen() }
  prove if (old self).is_right() { @has_checked_unsettled() }
  batch
}
