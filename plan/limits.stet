// A running plan's limits on rising and falling. Each gives none in place of a bad answer, so the
// rest of the plan never judges one, and needn't know which kind of limit it has.
part of lookahead

// How far the value may go up or down across a gap. For no limit, give infinity or the largest Int.
pub data Amounts<V> { rise: V, fall: V }

// A good amount never takes a value down, so these two don't have to check the sum.
fn rise_by_amount<V: Level>(amounts: Amounts<V>, before: V) -> V? {
  if is_amount(amounts.rise) { before.plus(amounts.rise) } else { none }
}

fn fall_by_amount<V: Level>(amounts: Amounts<V>, after: V) -> V? {
  if is_amount(amounts.fall) { after.plus(amounts.fall) } else { none }
}

// Asks one of the caller's own functions, whose answer has to let the value stay as it is.
fn ask<V: Ordered + Plain, G: Owned>(limit: fn(G, V) -> V, gap: G, value: V) -> V? {
  reach = limit(gap, value)
  if can_hold(value, reach) { some(reach) } else { none }
}
