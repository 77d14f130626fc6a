// This file is only here for its proofs. A generic function is proved for the types and closures
// that it's given, so these give it tables that could hold anything. A call only asks about so many
// values, and so there's a table that answers as any function would.
import ./lookahead { Item, Profile }
import ./rules { is_under_ceilings }

pub fn ints_by(
  items: [Item<Int>],
  rise_to: Map<(Int, Int), Int>,
  fall_from: Map<(Int, Int), Int>,
) -> Profile<Int> {
  lookahead.highest_by(
    items,
    (gap, value) => rise_to.get((gap, value)) else value,
    (gap, value) => fall_from.get((gap, value)) else value,
  )
}

pub fn floats_by(
  items: [Item<F64>],
  rise_to: Map<(Int, u64), F64>,
  fall_from: Map<(Int, u64), F64>,
) -> Profile<F64> {
  lookahead.highest_by(
    items,
    (gap, value) => rise_to.get((gap, value.bits())) else value,
    (gap, value) => fall_from.get((gap, value.bits())) else value,
  )
}

pub fn narrow_floats_by(
  items: [Item<F32>],
  rise_to: Map<(Int, u32), F32>,
  fall_from: Map<(Int, u32), F32>,
) -> Profile<F32> {
  lookahead.highest_by(
    items,
    (gap, value) => rise_to.get((gap, value.bits())) else value,
    (gap, value) => fall_from.get((gap, value.bits())) else value,
  )
}

// The package's claims measure a step with its own `plus`, so this says it again without that.
pub fn ints(items: [Item<Int>], rise: Map<Int, Int>, fall: Map<Int, Int>) -> Profile<Int> {
  claim if succeeds { keeps_steps(result.values, rise, fall) }
  claim if succeeds {
    every rival: List<Int> {
      if is_under_ceilings(items, rival) and keeps_steps(rival, rise, fall) {
        every at, value in result.values { rival[at] <= value }
      }
    }
  }

  lookahead.highest(items, gap => rise.get(gap) else 0, gap => fall.get(gap) else 0)
}

spec fn keeps_steps(values: [Int], rise: Map<Int, Int>, fall: Map<Int, Int>) -> Bool {
  every gap in 0..values.size - 1 {
    -(fall.get(gap) else 0) <= values[gap + 1] - values[gap] <= (rise.get(gap) else 0)
  }
}

pub fn floats(items: [Item<F64>], rise: Map<Int, F64>, fall: Map<Int, F64>) -> Profile<F64> {
  lookahead.highest(items, gap => rise.get(gap) else 0.0, gap => fall.get(gap) else 0.0)
}

pub fn narrow_floats(items: [Item<F32>], rise: Map<Int, F32>, fall: Map<Int, F32>) -> Profile<F32> {
  lookahead.highest(items, gap => rise.get(gap) else 0.0, gap => fall.get(gap) else 0.0)
}
