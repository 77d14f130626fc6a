// The words in which the package states its claims. None of this is compiled, and it shares nothing
// with the code that it judges.
import ./level { Level }
import ./lookahead { Conflict, Item, Phase, Problem }

pub spec fn is_under_ceilings<V: Ordered + Plain>(items: [Item<V>], values: [V]) -> Bool {
  values.size == items.size and every at, item in items { values[at] <= item.ceiling }
}

pub spec fn meets_floor<V: Ordered + Plain>(item: Item<V>, value: V) -> Bool {
  if item.floor is some(floor) { floor <= value } else { true }
}

// The value doesn't go up from `from` to `to`, or it goes no higher than `reach`.
pub spec fn is_within<V: Ordered + Plain>(from: V, to: V, reach: V) -> Bool {
  to <= from or to <= reach
}

pub spec fn obeys_limits<V: Ordered + Plain>(
  values: [V],
  rise_to: pure fn(Size, V) -> V uses nothing,
  fall_from: pure fn(Size, V) -> V uses nothing,
) -> Bool {
  every gap in 0..values.size - 1 {
    is_within(values[gap], values[gap + 1], rise_to(gap, values[gap]))
      and is_within(values[gap + 1], values[gap], fall_from(gap, values[gap + 1]))
  }
}

pub spec fn obeys_amounts<V: Level>(
  values: [V],
  rise: pure fn(Size) -> V uses nothing,
  fall: pure fn(Size) -> V uses nothing,
) -> Bool {
  obeys_limits(values, (gap, value) => value.plus(rise(gap)), (gap, value) => value.plus(fall(gap)))
}

// Each value is either its own ceiling, or as far as the limit allows from the neighbor that lies
// toward its cause, and that neighbor has the same cause.
pub spec fn is_traced<V: Ordered + Plain>(
  items: [Item<V>],
  values: [V],
  causes: [Size],
  rise_to: pure fn(Size, V) -> V uses nothing,
  fall_from: pure fn(Size, V) -> V uses nothing,
) -> Bool {
  values.size == items.size and causes.size == items.size and every at, cause in causes {
    if cause == at {
      values[at] == items[at].ceiling
    } else if cause < at {
      causes[at - 1] == cause
        and values[at] == rise_to(at - 1, values[at - 1])
        and values[at - 1] <= values[at] < items[at].ceiling
    } else {
      cause < items.size
        and causes[at + 1] == cause
        and values[at] == fall_from(at, values[at + 1])
        and values[at + 1] <= values[at] < items[at].ceiling
    }
  }
}

// Other values that obey the limits, and at which the caller has kept their promise: where one is
// no higher than the profile's, it reaches no farther. Nothing is asked of a limit at any other
// value, so a formula for speeds needn't make sense for negative ones, or above a motor's top
// speed.
pub spec fn is_rival<V: Ordered + Plain>(
  rival: [V],
  values: [V],
  rise_to: pure fn(Size, V) -> V uses nothing,
  fall_from: pure fn(Size, V) -> V uses nothing,
) -> Bool {
  rival.size == values.size
    and obeys_limits(rival, rise_to, fall_from)
    and every gap in 0..rival.size - 1 {
      not (rival[gap] <= values[gap] and rise_to(gap, values[gap]) < rise_to(gap, rival[gap]))
        and not (rival[gap + 1] <= values[gap + 1]
          and fall_from(gap, values[gap + 1]) < fall_from(gap, rival[gap + 1]))
    }
}

// Whatever the other ceilings were, a rival that's under an item's cause couldn't be higher there.
pub spec fn is_held_down<V: Ordered + Plain>(
  items: [Item<V>],
  values: [V],
  causes: [Size],
  rival: [V],
) -> Bool {
  every at, cause in causes {
    if rival[cause] <= items[cause].ceiling { rival[at] <= values[at] }
  }
}

pub spec fn is_no_higher<V: Ordered + Plain>(rival: [V], values: [V]) -> Bool {
  every at, value in values { rival[at] <= value }
}

// The floor and the ceiling that a conflict quotes are the caller's, and the floor is out of reach.
pub spec fn quotes_items<V: Ordered + Plain>(conflict: Conflict<V>, items: [Item<V>]) -> Bool {
  conflict.item < items.size
    and conflict.cause < items.size
    and items[conflict.item].floor is some(floor)
    and floor == conflict.floor
    and items[conflict.cause].ceiling == conflict.ceiling
    and conflict.highest < conflict.floor
}

// The ceiling that a conflict names is enough to keep this rival under the floor.
pub spec fn binds<V: Ordered + Plain>(conflict: Conflict<V>, rival: [V]) -> Bool {
  if rival[conflict.cause] <= conflict.ceiling { rival[conflict.item] <= conflict.highest }
}

// These values reach the height that each conflict quotes, and meet every other floor.
pub spec fn misses_only<V: Ordered + Plain>(
  items: [Item<V>],
  values: [V],
  conflicts: [Conflict<V>],
) -> Bool {
  (every conflict in conflicts { values[conflict.item] == conflict.highest })
    and every at, item in items {
      meets_floor(item, values[at]) or any conflict in conflicts { conflict.item == at }
    }
}

pub spec fn is_number<V: Ordered + Plain>(item: Item<V>) -> Bool {
  item.ceiling == item.ceiling and if item.floor is some(floor) { floor == floor } else { true }
}

// The limit gave a number that lets `from` at least hold, and `to` is the lower of that and `top`.
pub spec fn is_full_step<V: Ordered + Plain>(from: V, to: V, reach: V, top: V) -> Bool {
  reach == reach and from <= reach and identical(to, if reach < top { reach } else { top })
}

// Up to the item `end`, each value is as high as its own ceiling and those before it allow. Only
// one list of values is, as far as that goes.
pub spec fn is_risen_to<V: Ordered + Plain>(
  end: Int,
  risen: [V],
  items: [Item<V>],
  rise_to: pure fn(Size, V) -> V uses nothing,
) -> Bool {
  risen.size == items.size
    and end < items.size
    and (items.size == 0 or identical(risen[0], items[0].ceiling))
    and every gap in 0..end {
      is_full_step(risen[gap], risen[gap + 1], rise_to(gap, risen[gap]), items[gap + 1].ceiling)
    }
}

// From the item `start` on, each risen value is pulled down just enough to fall in time for the
// next.
pub spec fn is_settled_from<V: Ordered + Plain>(
  start: Size,
  settled: [V],
  risen: [V],
  fall_from: pure fn(Size, V) -> V uses nothing,
) -> Bool {
  last = risen.size - 1
  settled.size == risen.size
    and (last < 0 or identical(settled[last], risen[last]))
    and every gap in start..last {
      is_full_step(settled[gap + 1], settled[gap], fall_from(gap, settled[gap + 1]), risen[gap])
    }
}

// A cause is at its own ceiling, and nothing else is on the way from the item to it. So it needn't
// be the nearest ceiling that would hold the value just as low, if two values reach equally far.
pub spec fn names_nearest<V: Ordered + Plain>(
  items: [Item<V>],
  values: [V],
  causes: [Size],
  at: Int,
) -> Bool {
  cause = causes[at]
  cause < items.size
    and values[cause] == items[cause].ceiling
    and every other in min(at, cause)..=max(at, cause) {
      other == cause or values[other] < items[other].ceiling
    }
}

// A cause only comes after its item if the ceilings up to that item would let it be higher.
pub spec fn breaks_ties<V: Ordered + Plain>(
  items: [Item<V>],
  values: [V],
  causes: [Size],
  rise_to: pure fn(Size, V) -> V uses nothing,
) -> Bool {
  values.size == items.size
    and causes.size == items.size
    and (every at in 0..items.size { names_nearest(items, values, causes, at) })
    and any risen: List<V> {
      is_risen_to(items.size - 1, risen, items, rise_to)
        and every at, cause in causes { (cause > at) == (values[at] < risen[at]) }
    }
}

// The values and causes come from one sweep forward and one back. Only one list of each does, and
// that's what a running plan has to match.
pub spec fn is_exact<V: Ordered + Plain>(
  items: [Item<V>],
  risen: [V],
  values: [V],
  causes: [Size],
  rise_to: pure fn(Size, V) -> V uses nothing,
  fall_from: pure fn(Size, V) -> V uses nothing,
) -> Bool {
  is_risen_to(items.size - 1, risen, items, rise_to)
    and is_settled_from(0, values, risen, fall_from)
    and are_passed_on(items, risen, values, causes)
}

// An item has the next one's cause if that pulled it down, or else the one before's if that held it
// down.
pub spec fn are_passed_on<V: Ordered + Plain>(
  items: [Item<V>],
  risen: [V],
  values: [V],
  causes: [Size],
) -> Bool {
  risen.size == items.size
    and values.size == items.size
    and causes.size == items.size
    and every at, cause in causes {
      cause < items.size
        and if values[at] < risen[at] {
          at < cause and cause == causes[at + 1]
        } else if risen[at] < items[at].ceiling {
          cause < at and cause == causes[at - 1]
        } else {
          cause == at
        }
    }
}

// No bound is NaN, and at each gap both limits let the value that they're given at least hold.
pub spec fn is_good_input<V: Ordered + Plain>(
  items: [Item<V>],
  rise_to: pure fn(Size, V) -> V uses nothing,
  fall_from: pure fn(Size, V) -> V uses nothing,
) -> Bool {
  (every item in items { is_number(item) }) and any risen: List<V> {
    is_risen_to(items.size - 1, risen, items, rise_to)
      and any settled: List<V> { is_settled_from(0, settled, risen, fall_from) }
  }
}

// The value is a number, and its limit gave NaN or a lower one.
pub spec fn is_bad_reach<V: Ordered + Plain>(value: V, reach: V) -> Bool {
  value == value and not (reach == reach and reach >= value)
}

// The problem is a real fault in what the caller passed. A limit is only to blame for what it
// returns at the one value that these items bring to its gap.
pub spec fn is_bad_input<V: Ordered + Plain>(
  problem: Problem<V>,
  items: [Item<V>],
  rise_to: pure fn(Size, V) -> V uses nothing,
  fall_from: pure fn(Size, V) -> V uses nothing,
) -> Bool {
  match problem {
    :unmet_floors(_) => false
    :not_a_number(at) => at < items.size and not is_number(items[at])
    :bad_rise(gap) => gap < items.size - 1 and any risen: List<V> {
      is_risen_to(gap, risen, items, rise_to) and is_bad_reach(risen[gap], rise_to(gap, risen[gap]))
    }
    :bad_fall(gap) => gap < items.size - 1 and any risen: List<V> {
      is_risen_to(items.size - 1, risen, items, rise_to) and any settled: List<V> {
        is_settled_from(gap + 1, settled, risen, fall_from)
          and is_bad_reach(settled[gap + 1], fall_from(gap, settled[gap + 1]))
      }
    }
  }
}

// No floor is listed twice, or before an earlier item's.
pub spec fn are_in_order<V: Ordered + Plain>(conflicts: [Conflict<V>]) -> Bool {
  every i in 1..conflicts.size { conflicts[i - 1].item < conflicts[i].item }
}

// There's a floor that can't be met, the list has all such floors and no others, and each names a
// ceiling that would be enough to rule it out. It's the one that a profile would have named.
pub spec fn are_unmet<V: Ordered + Plain>(
  conflicts: [Conflict<V>],
  items: [Item<V>],
  rise_to: pure fn(Size, V) -> V uses nothing,
  fall_from: pure fn(Size, V) -> V uses nothing,
) -> Bool {
  conflicts.size > 0
    and are_in_order(conflicts)
    and (every conflict in conflicts { quotes_items(conflict, items) })
    and any values: List<V> {
      is_under_ceilings(items, values)
        and obeys_limits(values, rise_to, fall_from)
        and misses_only(items, values, conflicts)
        and (every rival: List<V> {
          if is_rival(rival, values, rise_to, fall_from) {
            every conflict in conflicts { binds(conflict, rival) }
          }
        })
        and any causes: List<Size> {
          breaks_ties(items, values, causes, rise_to)
            and every conflict in conflicts { conflict.cause == causes[conflict.item] }
        }
    }
}

// The phases run from the first item to the item `end`, each starting where the one before ended.
pub spec fn covers(phases: [Phase], end: Int) -> Bool {
  if phases.size == 0 { return end <= 0 }
  phases[0].first == 0
    and phases[phases.size - 1].last == end
    and every i in 1..phases.size { phases[i].first == phases[i - 1].last }
}

// Every step in the phase goes the way that it says. Its cause holds down the lower end of each
// step, or in a hold, one of the items.
pub spec fn describes<V: Ordered>(phase: Phase, values: [V], causes: [Size]) -> Bool {
  phase.first < phase.last < values.size and causes.size == values.size and match phase.direction {
    :rising => every gap in phase.first..phase.last {
      values[gap] < values[gap + 1] and causes[gap] == phase.cause
    }
    :falling => every gap in phase.first..phase.last {
      values[gap] > values[gap + 1] and causes[gap + 1] == phase.cause
    }
    :holding => (every gap in phase.first..phase.last {
      not (values[gap] < values[gap + 1] or values[gap] > values[gap + 1])
    }) and any at in phase.first..=phase.last { causes[at] == phase.cause }
  }
}

// The phase couldn't take in the next gap too, which goes another way or has another cause.
pub spec fn is_complete<V: Ordered>(phase: Phase, values: [V], causes: [Size]) -> Bool {
  end = phase.last
  if end + 1 >= values.size or causes.size != values.size { return true }
  match phase.direction {
    :rising => not (values[end] < values[end + 1] and causes[end] == phase.cause)
    :falling => not (values[end] > values[end + 1] and causes[end + 1] == phase.cause)
    :holding => values[end] != values[end + 1]
  }
}

// A hold names its first item that's its own cause, or if there's none, the cause of its first
// item.
pub spec fn names_first_ceiling(hold: Phase, causes: [Size]) -> Bool {
  Phase { first, last, cause, .. } = hold
  first <= last < causes.size
    and if any at in first..=last { causes[at] == at } {
      first <= cause <= last
        and causes[cause] == cause
        and every at in first..cause { causes[at] != at }
    } else {
      cause == causes[first]
    }
}

pub spec fn are_phases_of<V: Ordered>(phases: [Phase], values: [V], causes: [Size]) -> Bool {
  covers(phases, values.size - 1) and every phase in phases {
    describes(phase, values, causes)
      and is_complete(phase, values, causes)
      and if phase.direction is :holding { names_first_ceiling(phase, causes) }
  }
}
