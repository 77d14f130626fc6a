// Works out the highest values and their causes, with one pass along the list each way.
part of lookahead

// A profile that's still being worked out.
type Draft<V> { values: List<V>, causes: List<Size> } where causes.size == values.size
  claim every cause in @causes { cause < @values.size }

fn sweep<V: Ordered + Plain>(
  items: [Item<V>],
  rise_to: pure fn(Size, V) -> V uses nothing,
  fall_from: pure fn(Size, V) -> V uses nothing,
) -> Draft<V> fails Problem<V> {
  claim if succeeds { result.values.size == items.size and not items.any(has_nan) }
  claim if succeeds { is_under_ceilings(items, result.values) }
  claim if succeeds { obeys_limits(result.values, rise_to, fall_from) }
  claim if succeeds {
    is_traced(items, result.values, result.causes, rise_to, fall_from)
  }

  claim if succeeds {
    rules.breaks_ties(items, result.values, result.causes, rise_to)
  }

  claim if succeeds {
    any risen: List<V> {
      rules.is_exact(items, risen, result.values, result.causes, rise_to, fall_from)
    }
  }

  claim if succeeds { rules.is_good_input(items, rise_to, fall_from) }
  claim if fails problem { rules.is_bad_input(problem, items, rise_to, fall_from) }

  var draft = sweep_forward(items, rise_to)
  spec forward = draft
  draft.sweep_backward(fall_from)
  proof two_sweeps_suffice(items, forward, draft, rise_to, fall_from)
  prove rules.is_settled_from(0, draft.values, forward.values, fall_from)
  prove rules.is_exact(items, forward.values, draft.values, draft.causes, rise_to, fall_from)
  proof every_cause_is_nearest(items, draft.values, draft.causes, rise_to, fall_from)
  draft
}

// Only NaN differs from itself.
fn has_nan<V: Equal>(item: Item<V>) -> Bool {
  item.ceiling != item.ceiling or (item.floor is some(floor) and floor != floor)
}

// A limit has to let the value stay as it is. `>=` alone would miss NaN in a tuple's later parts.
fn can_hold<V: Ordered>(value: V, reach: V) -> Bool { reach == reach and reach >= value }

// Takes each value as high as its own ceiling and those before it allow.
fn sweep_forward<V: Ordered + Plain>(
  items: [Item<V>],
  rise_to: pure fn(Size, V) -> V uses nothing,
) -> Draft<V> fails Problem<V> {
  claim if succeeds { result.values.size == items.size }
  claim if succeeds {
    not items.any(has_nan) and result.is_swept_to(items.size - 1, items, rise_to)
  }

  claim if succeeds {
    rules.is_risen_to(items.size - 1, result.values, items, rise_to)
  }

  if items.find_where(has_nan) is some(at) { fail :not_a_number(at) }

  var values = items.map(item => item.ceiling)
  var causes = List.filled_by(items.size, at => Size(at))
  for gap in 0..items.size - 1 {
    invariant Draft { values, causes }.is_swept_to(gap, items, rise_to)

    prove rules.is_risen_to(gap, values, items, rise_to)
    reach = rise_to(gap, values[gap])
    if not can_hold(values[gap], reach) { fail :bad_rise(gap) }
    if reach < values[gap + 1] {
      values[gap + 1] = reach
      causes[gap + 1] = causes[gap]
    }
  }

  Draft { values, causes }
}

// Pulls down each value that couldn't fall in time for the next. That never takes it below the
// next, so it can't make a rise too steep, and one sweep each way is enough.
fn Draft.sweep_backward<V: Ordered + Plain>(
  edit self,
  fall_from: pure fn(Size, V) -> V uses nothing,
) fails Problem<V> {
  claim @values.size == old @values.size
  claim if succeeds { @is_swept_back_from(0, old self, fall_from) }
  claim if fails problem {
    problem is :bad_fall(gap)
      and gap < @values.size - 1
      and rules.is_settled_from(gap + 1, @values, old @values, fall_from)
      and not can_hold(@values[gap + 1], fall_from(gap, @values[gap + 1]))
  }

  for gap in reverse 0..@values.size - 1 {
    // The values from here on are final, and those before are as the forward sweep left them.
    invariant @is_swept_back_from(gap, old self, fall_from)

    reach = fall_from(gap, @values[gap + 1])
    if not can_hold(@values[gap + 1], reach) { fail :bad_fall(gap) }
    if reach < @values[gap] {
      @values[gap] = reach
      @causes[gap] = @causes[gap + 1]
    }
  }
}
