// What a running plan hands out.
part of lookahead

// An item's final value, and the item whose ceiling holds it down.
pub data Settled<V> { item: Size, value: V, cause: Size }

// An item whose floor can't be met is handed out as a conflict, in place of its value.
pub type Answer<V> = settled(Settled<V>) | conflict(Conflict<V>)

// What one call hands out, in order. A phase comes with the first item beyond its last, or else at
// the finish.
pub data Batch<V> { answers: List<Answer<V>> = [], phases: List<Phase> = [] }
