// Like proved.stet, this is only here for its proofs. It has a running plan proved for each type of
// value, with any amounts, and with tables that stand in for the caller's functions.
import ./level { Level }
import ./lookahead { Amounts, Item, Plan }

pub type Call<V, G> = add(Item<V>, G?) | take_settled | finish

// Makes any calls in any order, and carries on after those that fail.
fn make_calls<V: Ordered + Plain, G: Owned + Copy>(edit plan: Plan<V, G>, calls: [Call<V, G>]) {
  claim if (old plan).is_safe() { plan.is_safe() }

  for call in calls {
    invariant if (old plan).is_safe() { plan.is_safe() }

    match call {
      :add(item, gap) => plan.add(item, gap) catch _ {}
      :take_settled => _ = plan.take_settled() catch _ {}
      :finish => _ = plan.finish() catch _ {}
    }
  }
}

fn run<V: Level>(lowest: V, calls: [Call<V, Amounts<V>>]) -> Plan<V, Amounts<V>> {
  claim fails == (lowest != lowest)
  claim if succeeds { result.is_safe() }

  var plan = lookahead.start_plan(lowest)
  make_calls(edit plan, calls)
  plan
}

// What the caller's functions answer at one gap, for each value that they're asked about.
pub data Tables<K: Key, V> { rise_to: Map<K, V>, fall_from: Map<K, V> }

trait Keyed: Ordered + Plain { key(self) -> (Int, u64) uses nothing }

Int is Keyed {
  fn key(self) -> (Int, u64) { (self, 0) }
}

F64 is Keyed {
  fn key(self) -> (Int, u64) { (0, @bits()) }
}

F32 is Keyed {
  fn key(self) -> (Int, u64) { (0, @bits()) }
}

// Unlike a float, this can hold NaN and still be above or below another.
pub data Pair { whole: Int, part: F64 }
Pair is Ordered

Pair is Keyed {
  fn key(self) -> (Int, u64) { (@whole, @part.bits()) }
}

pub type Limits<V> = Tables<(Int, u64), V>

fn rise_by_table<V: Keyed>(limits: Limits<V>, before: V) -> V {
  limits.rise_to.get(before.key()) else before
}

fn fall_by_table<V: Keyed>(limits: Limits<V>, after: V) -> V {
  limits.fall_from.get(after.key()) else after
}

fn run_by<V: Keyed>(lowest: V, calls: [Call<V, Limits<V>>]) -> Plan<V, Limits<V>> {
  claim fails == (lowest != lowest)
  claim if succeeds { result.is_safe() }

  var plan: Plan<V, Limits<V>> = lookahead.start_plan_by(lowest, rise_by_table, fall_by_table)
  make_calls(edit plan, calls)
  plan
}

pub fn ints(lowest: Int, calls: [Call<Int, Amounts<Int>>]) { _ = run(lowest, calls) }
pub fn floats(lowest: F64, calls: [Call<F64, Amounts<F64>>]) { _ = run(lowest, calls) }
pub fn narrow_floats(lowest: F32, calls: [Call<F32, Amounts<F32>>]) { _ = run(lowest, calls) }
pub fn ints_by(lowest: Int, calls: [Call<Int, Limits<Int>>]) { _ = run_by(lowest, calls) }
pub fn floats_by(lowest: F64, calls: [Call<F64, Limits<F64>>]) { _ = run_by(lowest, calls) }
pub fn narrow_floats_by(lowest: F32, calls: [Call<F32, Limits<F32>>]) { _ = run_by(lowest, calls) }
pub fn pairs_by(lowest: Pair, calls: [Call<Pair, Limits<Pair>>]) { _ = run_by(lowest, calls) }
