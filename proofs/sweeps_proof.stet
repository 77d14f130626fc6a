// Why the sweeps obey the rules.
part of lookahead

// What the forward sweep has made, once it has got as far as the item `end`.
spec fn Draft.is_swept_to<V: Ordered + Plain>(
  self,
  end: Int,
  items: [Item<V>],
  rise_to: pure fn(Size, V) -> V uses nothing,
) -> Bool {
  @values.size == items.size and every at, item in items {
    is_at_ceiling = identical(@values[at], item.ceiling) and @causes[at] == at
    if 0 < at <= end {
      reach = rise_to(at - 1, @values[at - 1])
      is_held =
        identical(@values[at], reach) and @causes[at] == @causes[at - 1] and @causes[at] < at
      can_hold(@values[at - 1], reach)
        and if reach < item.ceiling { is_held } else { is_at_ceiling }
    } else {
      is_at_ceiling
    }
  }
}

// What the backward sweep has made of `before`, once it has crossed the gaps from `start` on.
spec fn Draft.is_swept_back_from<V: Ordered + Plain>(
  self,
  start: Int,
  before: Draft<V>,
  fall_from: pure fn(Size, V) -> V uses nothing,
) -> Bool {
  @values.size == before.values.size and every at in 0..@values.size {
    is_unchanged = identical(@values[at], before.values[at]) and @causes[at] == before.causes[at]
    if start <= at < @values.size - 1 {
      reach = fall_from(at, @values[at + 1])
      is_held = identical(@values[at], reach) and @causes[at] == @causes[at + 1]
      can_hold(@values[at + 1], reach)
        and if reach < before.values[at] { is_held } else { is_unchanged }
    } else {
      is_unchanged
    }
  }
}

proof fn two_sweeps_suffice<V: Ordered + Plain>(
  items: [Item<V>],
  forward: Draft<V>,
  draft: Draft<V>,
  rise_to: pure fn(Size, V) -> V uses nothing,
  fall_from: pure fn(Size, V) -> V uses nothing,
) {
  require every item in items { item.ceiling == item.ceiling }
  require forward.is_swept_to(items.size - 1, items, rise_to)
  require draft.is_swept_back_from(0, forward, fall_from)
  claim is_under_ceilings(items, draft.values)
  claim obeys_limits(draft.values, rise_to, fall_from)
  claim is_traced(items, draft.values, draft.causes, rise_to, fall_from)
  claim every at, cause in draft.causes { (cause > at) == (draft.values[at] < forward.values[at]) }

  // A value that the backward sweep pulled down is still no lower than the next.
  prove every gap in 0..items.size - 1 {
    draft.values[gap] <= fall_from(gap, draft.values[gap + 1])
      and (identical(draft.values[gap], forward.values[gap])
        or draft.values[gap + 1] <= draft.values[gap])
  }

  // If a rise held a value down, the one before it is no higher, and so the backward sweep can only
  // pull that down if it pulls down both.
  prove every at in 1..items.size {
    if forward.causes[at] < at and identical(draft.values[at], forward.values[at]) {
      identical(draft.values[at - 1], forward.values[at - 1])
        and draft.causes[at - 1] == forward.causes[at - 1]
    }
  }

  prove every at in 0..items.size {
    if draft.values[at] < forward.values[at] {
      draft.causes[at] > at
    } else {
      draft.causes[at] == forward.causes[at] and identical(draft.values[at], forward.values[at])
    }
  }
}

proof fn causes_bound_rivals<V: Ordered + Plain>(
  items: [Item<V>],
  values: [V],
  causes: [Size],
  rise_to: pure fn(Size, V) -> V uses nothing,
  fall_from: pure fn(Size, V) -> V uses nothing,
) {
  require is_traced(items, values, causes, rise_to, fall_from)
  claim every rival: List<V> {
    if is_rival(rival, values, rise_to, fall_from) { is_held_down(items, values, causes, rival) }
  } by {
    prove every at in 0..items.size {
      if rival[causes[at]] <= items[causes[at]].ceiling { rival[at] <= values[at] }
    } by {
      cause_bounds_rival(items, values, causes, rise_to, fall_from, rival, at)
    }
  }
}

// The bound passes from the cause to each item in turn.
proof fn cause_bounds_rival<V: Ordered + Plain>(
  items: [Item<V>],
  values: [V],
  causes: [Size],
  rise_to: pure fn(Size, V) -> V uses nothing,
  fall_from: pure fn(Size, V) -> V uses nothing,
  rival: [V],
  at: Int,
) {
  require is_traced(items, values, causes, rise_to, fall_from)
  require is_rival(rival, values, rise_to, fall_from)
  require 0 <= at < items.size
  decreases (causes[at] - at).abs()
  claim if rival[causes[at]] <= items[causes[at]].ceiling { rival[at] <= values[at] }

  if causes[at] < at {
    cause_bounds_rival(items, values, causes, rise_to, fall_from, rival, at - 1)
  }

  if causes[at] > at {
    cause_bounds_rival(items, values, causes, rise_to, fall_from, rival, at + 1)
  }
}

proof fn every_cause_is_nearest<V: Ordered + Plain>(
  items: [Item<V>],
  values: [V],
  causes: [Size],
  rise_to: pure fn(Size, V) -> V uses nothing,
  fall_from: pure fn(Size, V) -> V uses nothing,
) {
  require is_traced(items, values, causes, rise_to, fall_from)
  claim every at in 0..items.size { rules.names_nearest(items, values, causes, at) } by {
    cause_is_nearest(items, values, causes, rise_to, fall_from, at)
  }
}

// An item that's under its ceiling has the same cause as its neighbor on that side.
proof fn cause_is_nearest<V: Ordered + Plain>(
  items: [Item<V>],
  values: [V],
  causes: [Size],
  rise_to: pure fn(Size, V) -> V uses nothing,
  fall_from: pure fn(Size, V) -> V uses nothing,
  at: Int,
) {
  require is_traced(items, values, causes, rise_to, fall_from)
  require 0 <= at < items.size
  decreases (causes[at] - at).abs()
  claim rules.names_nearest(items, values, causes, at)

  if causes[at] < at {
    cause_is_nearest(items, values, causes, rise_to, fall_from, at - 1)
  }

  if causes[at] > at {
    cause_is_nearest(items, values, causes, rise_to, fall_from, at + 1)
  }
}

// Adding a fixed amount never takes a higher value less far, even with rounding.
proof fn amounts_keep_the_promise<V: Level>(
  size: Size,
  rise: pure fn(Size) -> V uses nothing,
  fall: pure fn(Size) -> V uses nothing,
) {
  require every gap in 0..size - 1 { rise(gap) >= 0 and fall(gap) >= 0 }
  claim every rival: List<V> {
    every values: List<V> {
      if rival.size == size and values.size == size and obeys_amounts(rival, rise, fall) {
        is_rival(
          rival,
          values,
          (gap, value) => value.plus(rise(gap)),
          (gap, value) => value.plus(fall(gap)),
        )
      }
    }
  }
}

// Nor does it take a value down, so good amounts are never refused later.
proof fn amounts_let_values_hold<V: Level>(
  size: Size,
  rise: pure fn(Size) -> V uses nothing,
  fall: pure fn(Size) -> V uses nothing,
) {
  require every gap in 0..size - 1 { rise(gap) >= 0 and fall(gap) >= 0 }
  claim every gap in 0..size - 1 {
    every value: V {
      not rules.is_bad_reach(value, value.plus(rise(gap)))
        and not rules.is_bad_reach(value, value.plus(fall(gap)))
    }
  }
}

// With fixed amounts, the ceiling that a conflict names binds every profile that obeys them. The
// prover can find this by itself, so pruning removes it, but an importer's proof then takes longer.
proof fn conflicts_bind_rivals<V: Level>(
  items: [Item<V>],
  rise: pure fn(Size) -> V uses nothing,
  fall: pure fn(Size) -> V uses nothing,
) {
  require every gap in 0..items.size - 1 { rise(gap) >= 0 and fall(gap) >= 0 }
  claim every conflicts: List<Conflict<V>> {
    if rules.are_unmet(
      conflicts,
      items,
      (gap, value) => value.plus(rise(gap)),
      (gap, value) => value.plus(fall(gap)),
    ) {
      every rival: List<V> {
        if rival.size == items.size and obeys_amounts(rival, rise, fall) {
          every conflict in conflicts { rules.binds(conflict, rival) }
        }
      }
    }
  }

  amounts_keep_the_promise(items.size, rise, fall)
}
