// Runs millions of items through plans in which they all wait. Each run takes under a second, and
// would take far longer than it's given if a call's time went with the number waiting.
//
// It's a program, since its times need an optimized build and the real clock. test/pace.sh runs it.
import lookahead { Amounts, Batch, Item, Plan, Profile, Settled }

const minute_of_sound = 2_880_000

// Adds the items, and takes after each block. Nothing may come out until the finish.
fn finish_after_takes<G: Plain>(
  take plan: Plan<F64, G>,
  items: [Item<F64>],
  gap: G,
  block_size: Int,
) -> (Batch<F64>, Duration) {
  start = Clock.monotonic()
  for at, item in items {
    plan.add(item, gap)
    if (at + 1) % block_size == 0 and plan.take_settled() != Batch {} {
      panic("something came out after item {at}")
    }
  }

  (plan.finish(), Clock.monotonic() - start)
}

fn check_answers<V: Ordered + Plain>(batch: Batch<V>, whole: Profile<V>) {
  if batch.answers.size != whole.values.size { panic("{batch.answers.size} items came out") }
  if batch.phases != whole.phases { panic("the phases aren't the whole list's") }
  for item, answer in batch.answers {
    if answer != :settled(Settled { item, value: whole.values[item], cause: whole.causes[item] }) {
      panic("item {item} isn't as it is in the whole list")
    }
  }
}

fn check_takes<G: Plain>(
  name: Str,
  plan: Plan<F64, G>,
  items: [Item<F64>],
  gap: G,
  whole: Profile<F64>,
) {
  (_, without) = finish_after_takes(plan, items, gap, items.size + 1)
  (batch, elapsed) = finish_after_takes(plan, items, gap, 256)
  check_answers(batch, whole)
  Console.print("{name}: {elapsed}, or {without} with no takes")

  // The margin is for a busy machine.
  if elapsed > without * 5 + 3s { panic("the takes were too slow") }
}

fn silence() {
  items = List.filled(minute_of_sound, Item { ceiling: 0.0 })
  whole = lookahead.highest(items, _ => 0.05, _ => 0.05) catch problem { panic("{problem}") }
  plan = lookahead.start_plan(-F64.infinity())
  check_takes("minus infinity", plan, items, Amounts { rise: 0.05, fall: 0.05 }, whole)
}

fn times(ratio: F64, gain: F64) -> F64 { gain * ratio }

fn ratios() {
  items = List.filled_by(minute_of_sound, at => {
    Item { ceiling: if (at + 1) % 10_000 == 0 { 0.25 } else { 1.0 } }
  })

  whole = lookahead.highest_by(
    items,
    (_, gain) => gain * 1.01,
    (_, gain) => gain * 1.01,
  ) catch problem {
    panic("{problem}")
  }

  check_takes("ratios", lookahead.start_plan_by(0.0, times, times), items, 1.01, whole)
}

const queue_size = 1_000_000

fn slow_queue(name: Str, item_at: fn(Int) -> Int) {
  var plan = lookahead.start_plan(0)
  for _ in 0..queue_size {
    plan.add(Item { ceiling: 100 }, Amounts { rise: 1, fall: 1 })
  }

  start = Clock.monotonic()
  for turn in 0..queue_size {
    plan.lower_ceiling(item_at(turn), 50) catch problem { panic("{problem}") }
    if Clock.monotonic() - start > 15s { panic("lowering was too slow") }
  }

  Console.print("{name}: {Clock.monotonic() - start}")
  items = List.filled(queue_size, Item { ceiling: 50 })
  whole = lookahead.highest(items, _ => 1, _ => 1) catch problem { panic("{problem}") }
  check_answers(plan.finish(), whole)
}

fn main() {
  slow_queue("first to last", turn => turn)
  slow_queue("last to first", turn => queue_size - 1 - turn)
  silence()
  ratios()
}
