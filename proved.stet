// This file is only here for its proofs. A generic function is proved for the types and closures
// that it's given, so these give it tables that could hold anything. A call only asks about so many
// values, and so there's a table that answers as any function would.
//
// The package's claims only cover calls that return, so each of these claims that they all do.
part proved_plan

import ./level { Level }
import ./lookahead { Amounts, Item, Limits, Plan, Profile }
import ./plan_rules { Whole, answer_as, keeps_promise, lets_hold, treats_equals_alike }
import ./rules { is_no_higher, is_under_ceilings, meets_floor, obeys_amounts }

// What the caller's functions answer at one gap, for each value that they're asked about.
pub data Tables<V> { rise_to: Map<(Int, u64), V>, fall_from: Map<(Int, u64), V> }

// A table finds a value by its bits, so that it can answer differently for 0.0 and -0.0.
trait Keyed: Ordered + Plain { key(self) -> (Int, u64) uses nothing }

Int is Keyed {
  fn key(self) -> (Int, u64) { (self, 0) }
}

F64 is Keyed {
  fn key(self) -> (Int, u64) { (0, @bits()) }
}

F32 is Keyed {
  fn key(self) -> (Int, u64) { (0, @bits()) }
}

// Unlike a float, a pair can hold NaN and still be above or below another.
pub data Pair { whole: Int, part: F64 }
Pair is Ordered

Pair is Keyed {
  fn key(self) -> (Int, u64) { (@whole, @part.bits()) }
}

// The key is passed in, since a tuple can't be Keyed.
fn highest_by_tables<V: Ordered + Plain>(
  items: [Item<V>],
  gaps: [Tables<V>],
  key: pure fn(V) -> (Int, u64) uses nothing,
) -> Profile<V> {
  claim never panics
  claim terminates

  lookahead.highest_by(
    items,
    (gap, value) => gaps.get(gap)?.rise_to.get(key(value)) else value,
    (gap, value) => gaps.get(gap)?.fall_from.get(key(value)) else value,
  )
}

pub fn ints_by(items: [Item<Int>], gaps: [Tables<Int>]) {
  _ = highest_by_tables(items, gaps, value => value.key())
}

pub fn floats_by(items: [Item<F64>], gaps: [Tables<F64>]) {
  _ = highest_by_tables(items, gaps, value => value.key())
}

pub fn narrow_floats_by(items: [Item<F32>], gaps: [Tables<F32>]) {
  _ = highest_by_tables(items, gaps, value => value.key())
}

pub fn pairs_by(items: [Item<(Int, F64)>], gaps: [Tables<(Int, F64)>]) {
  _ = highest_by_tables(items, gaps, ((whole, part)) => Pair { whole, part }.key())
}

// The package's claims measure a step with its own `plus`. So these three say the main rules again
// without it, and that the call succeeds whenever some profile would do.
pub fn ints(items: [Item<Int>], rise: Map<Int, Int>, fall: Map<Int, Int>) -> Profile<Int> {
  claim never panics
  claim terminates
  claim if succeeds {
    is_under_ceilings(items, result.values) and meets_floors(items, result.values)
  }

  claim if succeeds { keeps_steps(result.values, rise, fall) }
  claim every rival: List<Int> {
    if is_under_ceilings(items, rival) and keeps_steps(rival, rise, fall) {
      if succeeds {
        is_no_higher(rival, result.values)
      } else {
        not (meets_floors(items, rival) and are_amounts(items.size, rise, fall))
      }
    }
  }

  lookahead.highest(items, gap => rise.get(gap) else 0, gap => fall.get(gap) else 0)
}

pub fn floats(items: [Item<F64>], rise: Map<Int, F64>, fall: Map<Int, F64>) -> Profile<F64> {
  claim never panics
  claim terminates
  claim if succeeds {
    is_under_ceilings(items, result.values) and meets_floors(items, result.values)
  }

  claim if succeeds { keeps_rounded_steps(result.values, rise, fall) }
  claim every rival: List<F64> {
    if is_under_ceilings(items, rival) and keeps_rounded_steps(rival, rise, fall) {
      if succeeds {
        is_no_higher(rival, result.values)
      } else {
        not (meets_floors(items, rival) and are_amounts(items.size, rise, fall))
      }
    }
  }

  proof plus_is_the_sum(items, rise, fall)
  lookahead.highest(items, gap => rise.get(gap) else 0.0, gap => fall.get(gap) else 0.0)
}

pub fn narrow_floats(items: [Item<F32>], rise: Map<Int, F32>, fall: Map<Int, F32>) -> Profile<F32> {
  claim never panics
  claim terminates
  claim if succeeds {
    is_under_ceilings(items, result.values) and meets_floors(items, result.values)
  }

  claim if succeeds { keeps_rounded_steps(result.values, rise, fall) }
  claim every rival: List<F32> {
    if is_under_ceilings(items, rival) and keeps_rounded_steps(rival, rise, fall) {
      if succeeds {
        is_no_higher(rival, result.values)
      } else {
        not (meets_floors(items, rival) and are_amounts(items.size, rise, fall))
      }
    }
  }

  proof plus_is_the_sum(items, rise, fall)
  lookahead.highest(items, gap => rise.get(gap) else 0.0, gap => fall.get(gap) else 0.0)
}

spec fn keeps_steps(values: [Int], rise: Map<Int, Int>, fall: Map<Int, Int>) -> Bool {
  every gap in 0..values.size - 1 {
    allows(rise.get(gap) else 0, values[gap + 1] - values[gap])
      and allows(fall.get(gap) else 0, values[gap] - values[gap + 1])
  }
}

// The largest Int is no limit, so it allows even a step that's too large to be an Int.
spec fn allows(amount: Int, step: Int) -> Bool { amount == Int.max_value() or step <= amount }

// Minus infinity plus infinity is NaN, and nothing is above that, so no limit allows any step.
spec fn keeps_rounded_steps<V: Number>(values: [V], rise: Map<Int, V>, fall: Map<Int, V>) -> Bool {
  every gap in 0..values.size - 1 {
    not (values[gap + 1] > values[gap] + (rise.get(gap) else 0))
      and not (values[gap] > values[gap + 1] + (fall.get(gap) else 0))
  }
}

spec fn meets_floors<V: Number>(items: [Item<V>], values: [V]) -> Bool {
  every at, item in items { meets_floor(item, values[at]) }
}

spec fn are_amounts<V: Number>(size: Int, rise: Map<Int, V>, fall: Map<Int, V>) -> Bool {
  every gap in 0..size - 1 { (rise.get(gap) else 0) >= 0 and (fall.get(gap) else 0) >= 0 }
}

proof fn plus_is_the_sum<V: Level>(items: [Item<V>], rise: Map<Int, V>, fall: Map<Int, V>) {
  claim every values: List<V> {
    if are_amounts(items.size, rise, fall) and is_under_ceilings(items, values) {
      keeps_rounded_steps(values, rise, fall)
        == obeys_amounts(values, gap => rise.get(gap) else 0, gap => fall.get(gap) else 0)
    }
  }
}
