// A running plan's limits on rising and falling, of both kinds.
part of lookahead

// How far the value may go up or down across a gap. For no limit, give infinity or the largest Int.
pub data Amounts<V> { rise: V, fall: V }

// These are like highest_by's functions, but each gives none in place of a bad answer. So the rest
// of the plan never judges one, and needn't know which kind of limit it has.
//
// Spec functions take this whole record. Lemmas are proved even in a program that starts no plan,
// and there a proof can't follow a stored function that's passed on by itself.
internal data Limits<V, G> { rise_to: fn(G, V) -> V?, fall_from: fn(G, V) -> V? }

// A good amount never takes a value down, so these two don't have to check the sum.
fn rise_by_amount<V: Level>(amounts: Amounts<V>, before: V) -> V? {
  if is_amount(amounts.rise) { before.plus(amounts.rise) } else { none }
}

fn fall_by_amount<V: Level>(amounts: Amounts<V>, after: V) -> V? {
  if is_amount(amounts.fall) { after.plus(amounts.fall) } else { none }
}

// Asks one of the caller's own functions, whose answer has to let the value stay as it is.
fn ask<V: Ordered + Plain, G: Owned>(limit: fn(G, V) -> V, gap: G, value: V) -> V? {
  reach = limit(gap, value)
  if can_hold(value, reach) { some(reach) } else { none }
}
