// The words in which the package states its claims. None of this is compiled, and it shares nothing
// with the code that it judges.
import ./lookahead { Item }

pub spec fn is_under_ceilings<V: Ordered + Plain>(items: [Item<V>], values: [V]) -> Bool {
  values.size == items.size and every at, item in items { values[at] <= item.ceiling }
}

pub spec fn meets_floor<V: Ordered + Plain>(item: Item<V>, value: V) -> Bool {
  if item.floor is some(floor) { floor <= value } else { true }
}

// The value doesn't go up from `from` to `to`, or it goes no higher than `reach`.
pub spec fn is_within<V: Ordered + Plain>(from: V, to: V, reach: V) -> Bool {
  to <= from or to <= reach
}

pub spec fn obeys_limits<V: Ordered + Plain>(
  values: [V],
  rise_to: pure fn(Size, V) -> V uses nothing,
  fall_from: pure fn(Size, V) -> V uses nothing,
) -> Bool {
  every gap in 0..values.size - 1 {
    is_within(values[gap], values[gap + 1], rise_to(gap, values[gap]))
      and is_within(values[gap + 1], values[gap], fall_from(gap, values[gap + 1]))
  }
}

// Each value is either its own ceiling, or as far as the limit allows from the neighbor that lies
// toward its cause, and that neighbor has the same cause.
pub spec fn is_traced<V: Ordered + Plain>(
  items: [Item<V>],
  values: [V],
  causes: [Size],
  rise_to: pure fn(Size, V) -> V uses nothing,
  fall_from: pure fn(Size, V) -> V uses nothing,
) -> Bool {
  values.size == items.size and causes.size == items.size and every at, cause in causes {
    if cause == at {
      values[at] == items[at].ceiling
    } else if cause < at {
      causes[at - 1] == cause
        and values[at] == rise_to(at - 1, values[at - 1])
        and values[at - 1] <= values[at] < items[at].ceiling
    } else {
      cause < items.size
        and causes[at + 1] == cause
        and values[at] == fall_from(at, values[at + 1])
        and values[at + 1] <= values[at] < items[at].ceiling
    }
  }
}

// Other values that obey the limits, and at which the caller has kept their promise that a higher
// value never reaches less far. So a formula for speeds needn't make sense for negative ones.
pub spec fn is_rival<V: Ordered + Plain>(
  rival: [V],
  rise_to: pure fn(Size, V) -> V uses nothing,
  fall_from: pure fn(Size, V) -> V uses nothing,
) -> Bool {
  obeys_limits(rival, rise_to, fall_from) and every gap in 0..rival.size - 1 {
    every higher: V {
      not (rival[gap] <= higher and rise_to(gap, higher) < rise_to(gap, rival[gap]))
        and not (rival[gap + 1] <= higher
          and fall_from(gap, higher) < fall_from(gap, rival[gap + 1]))
    }
  }
}

// Whatever the other ceilings were, a rival that's under an item's cause couldn't be higher there.
pub spec fn is_held_down<V: Ordered + Plain>(
  items: [Item<V>],
  values: [V],
  causes: [Size],
  rival: [V],
) -> Bool {
  every at, cause in causes {
    if rival[cause] <= items[cause].ceiling { rival[at] <= values[at] }
  }
}

pub spec fn is_no_higher<V: Ordered + Plain>(rival: [V], values: [V]) -> Bool {
  every at, value in values { rival[at] <= value }
}
