// Compares a running plan with the call for a whole list, for each type of value, with any amounts,
// and with tables that stand in for the caller's functions.
part of proved

pub type Call<V, G> = add(Item<V>, G?) | lower_ceiling(Int, V) | take_settled | finish

// Makes any calls in any order, and carries on after those that fail. Returns each item and new
// ceiling that was accepted.
fn make_calls<V: Ordered + Plain, G: Owned + Copy>(
  edit plan: Plan<V, G>,
  calls: [Call<V, G>],
) -> List<(Int, V)> {
  claim if (old plan).is_right() { plan.is_right() }
  claim if (old plan).has_good_gaps() { plan.has_good_gaps() }
  claim plan.is_set_up_like(old plan)
  claim if (old plan).is_right() {
    every change in result { plan.has_ceiling_under(change.0, change.1) }
  }

  var accepted = List<(Int, V)>()
  for call in calls {
    match call {
      :add(item, gap) => plan.add(item, gap) catch _ {}
      :lower_ceiling(item, ceiling) => {
        plan.lower_ceiling(item, ceiling) catch _ { continue }
        accepted.push((item, ceiling))
      }
      :take_settled => _ = plan.take_settled() catch _ {}
      :finish => _ = plan.finish() catch _ {}
    }
  }

  accepted
}

// A plan after any calls, and what the call for a whole list gives for any list without its floors.
pub data Trial<V: Ordered + Plain, G: Owned> {
  plan: Plan<V, G>,
  accepted: List<(Int, V)>,
  profile: Profile<V>?,
}

// No item has been handed out above a new ceiling that was accepted for it.
spec fn Trial.keeps_new_ceilings(self) -> Bool {
  every change in @accepted { @plan.has_handed_out_under(change.0, change.1) }
}

fn without_floors<V: Plain>(items: [Item<V>]) -> List<Item<V>> {
  items.map(item => Item { ceiling: item.ceiling })
}

fn new_plan<V: Level>(lowest: V) -> Plan<V, Amounts<V>> {
  claim fails == (lowest != lowest)
  claim if succeeds {
    result.is_new() and result.waiting() == 0 and result.has_lowest(lowest)
  }

  claim if succeeds { result.accepts_first_item(lowest) }

  lookahead.start_plan(lowest)
}

fn compare<V: Level>(
  lowest: V,
  calls: [Call<V, Amounts<V>>],
  items: [Item<V>],
  gaps: [Amounts<V>],
) -> Trial<V, Amounts<V>> {
  claim never panics
  claim terminates
  claim fails == (lowest != lowest)
  claim if succeeds { result.plan.is_safe() and result.plan.has_lowest(lowest) }
  claim if succeeds { result.plan.has_good_gaps() }
  claim if succeeds { result.keeps_new_ceilings() }
  claim if succeeds
      and result.profile is some(profile)
      and result.plan.could_be_given(items, gaps) {
    result.plan.agrees(items, profile)
  }

  // A limit is bad just if its amount is negative or NaN.
  claim if succeeds {
    answer_as(result.plan.limits, rise_by_amount, fall_by_amount)
  }

  var plan = new_plan(lowest)
  accepted = make_calls(edit plan, calls)
  bare = without_floors(items)
  profile = lookahead.highest(
    bare,
    gap => rise_amount(gaps, gap),
    gap => fall_amount(gaps, gap),
  ) catch _ {
    return Trial { plan, accepted, profile: none }
  }

  prove every at, gap in gaps {
    if at < items.size - 1 { identical(gap.fall, fall_amount(gaps, at)) and gap.fall >= 0 }
  }

  proof amounts_keep_promise(lowest, gaps, profile.values, plan.limits)
  prove every risen: List<V> {
    if plan.could_be_given(items, gaps)
        and rules.is_exact(
          bare,
          risen,
          profile.values,
          profile.causes,
          (gap, value) => value.plus(rise_amount(gaps, gap)),
          (gap, value) => value.plus(fall_amount(gaps, gap)),
        ) {
      plan.agrees(items, profile)
    }
  } by {
    whole = Whole {
      items,
      gaps,
      risen,
      values: profile.values,
      causes: profile.causes,
      phases: profile.phases,
    }

    prove whole.is_exact(plan.limits)
    stays_above(whole, lowest, plan.limits)
    prove plan.could_become(whole)
    lookahead.right_plan_agrees(plan, whole, profile)
  }

  Trial { plan, accepted, profile }
}

fn rise_amount<V: Level>(gaps: [Amounts<V>], gap: Size) -> V {
  if gap < gaps.size { gaps[gap].rise } else { 0 }
}

fn fall_amount<V: Level>(gaps: [Amounts<V>], gap: Size) -> V {
  if gap < gaps.size { gaps[gap].fall } else { 0 }
}

fn rise_by_table<V: Keyed>(gap: Tables<V>, before: V) -> V {
  gap.rise_to.get(before.key()) else before
}

fn fall_by_table<V: Keyed>(gap: Tables<V>, after: V) -> V {
  gap.fall_from.get(after.key()) else after
}

fn new_plan_by<V: Keyed>(lowest: V) -> Plan<V, Tables<V>> {
  claim fails == (lowest != lowest)
  claim if succeeds {
    result.is_new() and result.waiting() == 0 and result.has_lowest(lowest)
  }

  claim if succeeds { result.accepts_first_item(lowest) }

  lookahead.start_plan_by(lowest, rise_by_table, fall_by_table)
}

fn compare_by<V: Keyed>(
  lowest: V,
  calls: [Call<V, Tables<V>>],
  items: [Item<V>],
  gaps: [Tables<V>],
) -> Trial<V, Tables<V>> {
  claim never panics
  claim terminates
  claim fails == (lowest != lowest)
  claim if succeeds { result.plan.is_safe() and result.plan.has_lowest(lowest) }
  claim if succeeds { result.plan.has_good_gaps() }
  claim if succeeds { result.keeps_new_ceilings() }
  claim if succeeds
      and result.profile is some(profile)
      and result.plan.could_be_given(items, gaps) {
    if keeps_promise(lowest, gaps, profile.values, result.plan.limits) {
      result.plan.agrees(items, profile)
    }
  }

  // A limit is bad just if the caller's function gives NaN, or less than it was given.
  claim if succeeds {
    answer_as(result.plan.limits, good_rise_by_table, good_fall_by_table)
  }

  var plan = new_plan_by(lowest)
  accepted = make_calls(edit plan, calls)
  bare = without_floors(items)
  profile = lookahead.highest_by(
    bare,
    (gap, value) => rise_at(gaps, gap, value),
    (gap, value) => fall_at(gaps, gap, value),
  ) catch _ {
    return Trial { plan, accepted, profile: none }
  }

  prove every risen: List<V> {
    if plan.could_be_given(items, gaps)
        and keeps_promise(lowest, gaps, profile.values, plan.limits)
        and rules.is_exact(
          bare,
          risen,
          profile.values,
          profile.causes,
          (gap, value) => rise_at(gaps, gap, value),
          (gap, value) => fall_at(gaps, gap, value),
        ) {
      plan.agrees(items, profile)
    }
  } by {
    whole = Whole {
      items,
      gaps,
      risen,
      values: profile.values,
      causes: profile.causes,
      phases: profile.phases,
    }

    prove whole.is_exact(plan.limits)
    stays_above(whole, lowest, plan.limits)
    prove plan.could_become(whole)
    lookahead.right_plan_agrees(plan, whole, profile)
  }

  Trial { plan, accepted, profile }
}

fn rise_at<V: Keyed>(gaps: [Tables<V>], gap: Size, before: V) -> V {
  if gap < gaps.size { rise_by_table(gaps[gap], before) } else { before }
}

fn fall_at<V: Keyed>(gaps: [Tables<V>], gap: Size, after: V) -> V {
  if gap < gaps.size { fall_by_table(gaps[gap], after) } else { after }
}

pub data Case<V, G> { lowest: V, calls: List<Call<V, G>>, items: List<Item<V>>, gaps: List<G> }

pub fn live_ints(it: Case<Int, Amounts<Int>>) {
  _ = compare(it.lowest, it.calls, it.items, it.gaps)
}

pub fn live_floats(it: Case<F64, Amounts<F64>>) {
  _ = compare(it.lowest, it.calls, it.items, it.gaps)
}

pub fn live_narrow_floats(it: Case<F32, Amounts<F32>>) {
  _ = compare(it.lowest, it.calls, it.items, it.gaps)
}

pub fn live_ints_by(it: Case<Int, Tables<Int>>) {
  _ = compare_by(it.lowest, it.calls, it.items, it.gaps)
}

pub fn live_floats_by(it: Case<F64, Tables<F64>>) {
  _ = compare_by(it.lowest, it.calls, it.items, it.gaps)
}

pub fn live_narrow_floats_by(it: Case<F32, Tables<F32>>) {
  _ = compare_by(it.lowest, it.calls, it.items, it.gaps)
}

pub fn live_pairs_by(it: Case<Pair, Tables<Pair>>) {
  _ = compare_by(it.lowest, it.calls, it.items, it.gaps)
}

spec fn rise_by_amount<V: Level>(gap: Amounts<V>, before: V) -> V? {
  if gap.rise >= 0 { some(before.plus(gap.rise)) } else { none }
}

spec fn fall_by_amount<V: Level>(gap: Amounts<V>, after: V) -> V? {
  if gap.fall >= 0 { some(after.plus(gap.fall)) } else { none }
}

spec fn good_rise_by_table<V: Keyed>(gap: Tables<V>, before: V) -> V? {
  reach = rise_by_table(gap, before)
  if lets_hold(before, reach) { some(reach) } else { none }
}

spec fn good_fall_by_table<V: Keyed>(gap: Tables<V>, after: V) -> V? {
  reach = fall_by_table(gap, after)
  if lets_hold(after, reach) { some(reach) } else { none }
}

proof fn amounts_keep_promise<V: Level>(
  lowest: V,
  gaps: [Amounts<V>],
  values: [V],
  limits: Limits<V, Amounts<V>>,
) {
  require answer_as(limits, rise_by_amount, fall_by_amount)
  claim if gaps.size == max(values.size - 1, 0) and every gap in gaps { gap.fall >= 0 } {
    keeps_promise(lowest, gaps, values, limits) and treats_equals_alike(gaps, values, limits)
  }
}

// Neither sweep takes a value under the lowest ceiling.
proof fn stays_above<V: Ordered + Plain, G: Owned>(
  whole: Whole<V, G>,
  lowest: V,
  limits: Limits<V, G>,
) {
  require whole.is_exact(limits), every item in whole.items { lowest <= item.ceiling }
  claim every value in whole.values { lowest <= value }

  prove every at in 0..whole.items.size { lowest <= whole.risen[at] }
}
