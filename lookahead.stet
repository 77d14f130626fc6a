// Finds the highest values along a list that respect each item's ceiling, and limits on rising and
// falling. A conveyor has to slow well before a tight bend, and this says when.
//
// Items are numbered from 0, and gap n lies between item n and item n + 1.

pub module

part sweeps, proofs/sweeps_proof
part plan, plan/answers, plan/problems, plan/limits, plan/window, plan/new_ceiling, plan/take
part plan_promises, proofs/window_proof, proofs/new_ceiling_proof, proofs/take_proof

must only panic explicitly

import ./level { Level, is_amount }
import ./phases
import ./plan_rules { History, Whole }
import ./rules {
  is_held_down, is_no_higher, is_rival, is_traced, is_under_ceilings, meets_floor, obeys_amounts,
  obeys_limits,
}

pub type Direction = phases.Direction
pub type Phase = phases.Phase

pub data Item<V> { ceiling: V, floor: V? = none }

pub type Profile<V> {
  pub readonly values: List<V>,

  // For each item, the item whose ceiling holds its value down. That's the item itself if it's at
  // its ceiling, or else the nearest that is, on the side that holds it down. If both sides do,
  // it's the one before.
  pub readonly causes: List<Size>,

  // These cover every gap once, in order.
  pub readonly phases: List<Phase>,
}

// A floor that no profile can meet, and the ceiling that's responsible.
pub data Conflict<V> {
  item: Size,
  floor: V,
  highest: V,   // The most that the item can have.
  cause: Size,  // The item that has the ceiling.
  ceiling: V,
}

Conflict<V: Shown> is Shown {
  fn text(self) -> Text {
    "item {@item} has a floor of {@floor}, but the ceiling of {@ceiling} at item {@cause} "
      + "holds it to {@highest}"
  }
}

pub type Problem<V> =
  // Every floor that can't be met, in order. There's at least one.
  | unmet_floors(List<Conflict<V>>)
  // This item's ceiling or floor is NaN.
  | not_a_number(Size)
  // This gap's limit is NaN, or wouldn't even let the value stay as it is.
  | bad_rise(Size)
  | bad_fall(Size)

Problem<V: Shown> is Shown {
  fn text(self) -> Text {
    match self {
      :unmet_floors(conflicts) => match conflicts {
        [only] => "{only}"
        [first, ..] => "{conflicts.size} floors can't be met. The first: {first}"
        [] => "a floor can't be met"
      }
      :not_a_number(item) => "item {item} has a bound that isn't a number"
      :bad_rise(gap) => "the limit on rising across gap {gap} is negative, or isn't a number"
      :bad_fall(gap) => "the limit on falling across gap {gap} is negative, or isn't a number"
    }
  }
}

// Finds the highest profile of Ints, F64s or F32s, where the value may rise by at most rise(gap)
// across each gap, and fall by at most fall(gap). Each amount has to be zero or more, or the call
// fails. For no limit, give infinity or the largest Int.
pub fn highest<V: Level>(
  items: [Item<V>],
  rise: pure fn(Size) -> V uses nothing,
  fall: pure fn(Size) -> V uses nothing,
) -> Profile<V> fails Problem<V> {
  claim if succeeds { is_under_ceilings(items, result.values) }
  claim if succeeds {
    every at, item in items { meets_floor(item, result.values[at]) }
  }

  claim if succeeds { obeys_amounts(result.values, rise, fall) }
  claim if succeeds {
    every rival: List<V> {
      if rival.size == items.size and obeys_amounts(rival, rise, fall) {
        is_held_down(items, result.values, result.causes, rival)
          and if is_under_ceilings(items, rival) { is_no_higher(rival, result.values) }
      }
    }
  }

  claim if succeeds {
    rules.breaks_ties(items, result.values, result.causes, (gap, value) => value.plus(rise(gap)))
  }

  claim if succeeds {
    any risen: List<V> {
      rules.is_exact(
        items,
        risen,
        result.values,
        result.causes,
        (gap, value) => value.plus(rise(gap)),
        (gap, value) => value.plus(fall(gap)),
      )
    }
  }

  claim if succeeds {
    rules.are_phases_of(result.phases, result.values, result.causes)
  }

  // Bad input is always refused, and comes before any unmet floor.
  claim if succeeds or fails :unmet_floors(_) {
    (every item in items { rules.is_number(item) })
      and every gap in 0..items.size - 1 { rise(gap) >= 0 and fall(gap) >= 0 }
  }

  claim if fails problem {
    match problem {
      :unmet_floors(conflicts) => rules.are_unmet(
        conflicts,
        items,
        (gap, value) => value.plus(rise(gap)),
        (gap, value) => value.plus(fall(gap)),
      )
        and every rival: List<V> {
          if rival.size == items.size and obeys_amounts(rival, rise, fall) {
            every conflict in conflicts { rules.binds(conflict, rival) }
          }
        }
      :not_a_number(at) => at < items.size and not rules.is_number(items[at])
      :bad_rise(gap) => gap < items.size - 1 and not (rise(gap) >= 0)
      :bad_fall(gap) => gap < items.size - 1 and not (fall(gap) >= 0)
    }
  }

  // highest_by only sees the sums.
  for gap in 0..items.size - 1 {
    if not is_amount(rise(gap)) { fail :bad_rise(gap) }
    if not is_amount(fall(gap)) { fail :bad_fall(gap) }
  }

  proof amounts_keep_the_promise(items.size, rise, fall)
  proof amounts_let_values_hold(items.size, rise, fall)
  proof conflicts_bind_rivals(items, rise, fall)
  highest_by(items, (gap, before) => before.plus(rise(gap)), (gap, after) => after.plus(fall(gap)))
}

// Finds the highest profile under limits that may depend on the value, as a speed's do.
//
// rise_to(gap, before) is the most that the value may be after the gap, given the value before it.
// fall_from(gap, after) is the most that it may be before the gap, given the value after it.
//
// Each has to return at least the value that it's given, or the call fails. Neither should return
// less for a higher value. If one does, the profile still obeys the limits, but a higher one may
// too.
pub fn highest_by<V: Ordered + Plain>(
  items: [Item<V>],
  rise_to: pure fn(Size, V) -> V uses nothing,
  fall_from: pure fn(Size, V) -> V uses nothing,
) -> Profile<V> fails Problem<V> {
  claim if succeeds { is_under_ceilings(items, result.values) }
  claim if succeeds {
    every at, item in items { meets_floor(item, result.values[at]) }
  }

  claim if succeeds { obeys_limits(result.values, rise_to, fall_from) }
  claim if succeeds {
    is_traced(items, result.values, result.causes, rise_to, fall_from)
  }

  claim if succeeds {
    every rival: List<V> {
      if is_rival(rival, result.values, rise_to, fall_from) {
        is_held_down(items, result.values, result.causes, rival)
          and if is_under_ceilings(items, rival) { is_no_higher(rival, result.values) }
      }
    }
  }

  claim if succeeds {
    rules.breaks_ties(items, result.values, result.causes, rise_to)
  }

  claim if succeeds {
    any risen: List<V> {
      rules.is_exact(items, risen, result.values, result.causes, rise_to, fall_from)
    }
  }

  claim if succeeds {
    rules.are_phases_of(result.phases, result.values, result.causes)
  }

  claim if succeeds or fails :unmet_floors(_) { rules.is_good_input(items, rise_to, fall_from) }
  claim if fails problem {
    match problem {
      :unmet_floors(conflicts) => rules.are_unmet(conflicts, items, rise_to, fall_from)
      else => rules.is_bad_input(problem, items, rise_to, fall_from)
    }
  }

  draft = sweep(items, rise_to, fall_from)
  proof causes_bound_rivals(items, draft.values, draft.causes, rise_to, fall_from)

  // Floors play no part in the sweeps. If the highest profile misses one, so does every other.
  conflicts = draft.conflicts(items)
  if not conflicts.is_empty() { fail :unmet_floors(conflicts) }

  Draft { values, causes } = take draft
  Profile { phases: phases.divide(values, causes), values, causes }
}

fn Draft.conflicts<V: Ordered + Plain>(self, items: [Item<V>]) -> List<Conflict<V>> {
  require @values.size == items.size
  claim rules.are_in_order(result)
  claim every conflict in result {
    conflict.item < items.size
      and items[conflict.item].floor is some(floor)
      and identical(conflict.floor, floor)
      and conflict.highest < floor
      and identical(conflict.highest, @values[conflict.item])
      and conflict.cause == @causes[conflict.item]
      and identical(conflict.ceiling, items[conflict.cause].ceiling)
  }

  claim every at, item in items {
    if item.floor is some(floor) and @values[at] < floor {
      any conflict in result { conflict.item == at }
    }
  }

  var conflicts = List<Conflict<V>>()
  for at, item in items {
    if item.floor is some(floor) and @values[at] < floor {
      cause = @causes[at]
      ceiling = items[cause].ceiling
      conflicts.push(Conflict { item: at, floor, highest: @values[at], cause, ceiling })
    }
  }

  conflicts
}
