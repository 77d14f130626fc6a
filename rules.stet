// The words in which the package states its claims. None of this is compiled, and it shares nothing
// with the code that it judges.
import ./lookahead { Item }

pub spec fn is_under_ceilings<V: Ordered + Plain>(items: [Item<V>], values: [V]) -> Bool {
  values.size == items.size and every at, item in items { values[at] <= item.ceiling }
}

pub spec fn meets_floor<V: Ordered + Plain>(item: Item<V>, value: V) -> Bool {
  if item.floor is some(floor) { floor <= value } else { true }
}

// The value doesn't go up from `from` to `to`, or it goes no higher than `reach`.
pub spec fn is_within<V: Ordered + Plain>(from: V, to: V, reach: V) -> Bool {
  to <= from or to <= reach
}

pub spec fn obeys_limits<V: Ordered + Plain>(
  values: [V],
  rise_to: pure fn(Size, V) -> V uses nothing,
  fall_from: pure fn(Size, V) -> V uses nothing,
) -> Bool {
  every gap in 0..values.size - 1 {
    is_within(values[gap], values[gap + 1], rise_to(gap, values[gap]))
      and is_within(values[gap + 1], values[gap], fall_from(gap, values[gap + 1]))
  }
}
