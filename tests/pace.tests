// A call's time doesn't go with the number of items waiting. Each of these tests makes a call for
// every item of a long queue, and would run out of time if those calls looked at all of it.
import lookahead { Item, Plan }
import random

const queue_size = 300_000

// Either limit is the value times the ratio, plus the amount.
data Gap { ratio: F64 = 1.0, amount: F64 = 0.0 }

fn reach(gap: Gap, value: F64) -> F64 { value * gap.ratio + gap.amount }

// Makes a few calls of any kind, so that some items may have gone out and some may wait. Returns
// how many were added.
fn warm_up(edit plan: Plan<F64, Gap>, edit rng: random.Rng) -> Int {
  count = rng.below(30)
  for item in 0..count {
    plan.add(Item { ceiling: F64(1 + rng.below(9)) }, Gap { amount: F64(rng.below(3)) })
    if rng.below(4) == 0 { plan.lower_ceiling(item, 0.5) }
    if rng.below(3) == 0 { _ = plan.take_settled() }
  }

  count
}

// A lowest ceiling, and a gap that allows no fall to it from above. A sum turns -0.0 into 0.0.
const dead_ends = [
  (-F64.infinity(), Gap { amount: 0.05 }),
  (0.0, Gap { ratio: 1.01 }),
  (-0.0, Gap { ratio: 1.01 }),
  (0.25, Gap {}),
  (-1e30, Gap { amount: 1.0 }),
]

test "while no new gap allows a fall to the lowest, a take only looks at what's new" {
  var rng = random.new(each(0..5))
  (lowest, gap) = each(dead_ends)
  var plan = lookahead.start_plan_by(lowest, reach, reach)
  first = warm_up(edit plan, edit rng)
  _ = plan.take_settled()

  for item in first..first + queue_size {
    plan.add(Item { ceiling: F64(1 + rng.below(9)) }, gap)

    // Neither of these lowers a ceiling.
    plan.lower_ceiling(item, 9.0)
    expect plan.lower_ceiling(item, F64.nan()) fails :not_a_number(_)
    for _ in 0..rng.below(3) { expect plan.take_settled().answers.is_empty() }
  }

  plan.add(Item { ceiling: lowest }, gap)
  expect plan.take_settled().answers.size > queue_size and plan.waiting() == 0
}

// Every item waits, except for the first if `is_under_way`. The gaps after the first allow a step
// of 1.
fn queue_of(ceiling_at: fn(Int) -> F64, is_under_way: Bool) -> Plan<F64, Gap> {
  var plan = lookahead.start_plan_by(-1e9, reach, reach)
  for item in 0..queue_size {
    plan.add(Item { ceiling: ceiling_at(item) }, Gap { amount: if item == 1 { 2e9 } else { 1.0 } })
  }

  if is_under_way { expect plan.take_settled().answers.size == 1 }
  plan
}

type Order = forward | backward | shuffled

// The items from `first` on.
fn in_order(first: Int, order: Order) -> List<Int> {
  var items = List.filled_by(queue_size - first, at => first + at), rng = random.new(1)
  match order {
    :forward => {}
    :backward => items.reverse()
    :shuffled => rng.shuffle(edit items)
  }

  items
}

test "a new ceiling in a level queue only looks at its own ramps" {
  var plan = queue_of(_ => 9.0, each(false, true)), rng = random.new(1)
  for item in in_order(1, each(Order.all)) { plan.lower_ceiling(item, F64(rng.below(9))) }
}

// One ramp climbs from item 1 to the end, far under the ceilings.
fn long_climb(is_under_way: Bool) -> Plan<F64, Gap> {
  queue_of(item => if item == 1 { 1.0 } else { 1e8 }, is_under_way)
}

test "a new ceiling that stays above its item's value doesn't follow the ramp that it's on" {
  var plan = long_climb(each(false, true))
  for item in in_order(2, each(Order.all)) { plan.lower_ceiling(item, F64(item) + 0.5) }
}

test "a new ceiling that dips just under the top of a long ramp doesn't follow it" {
  var plan = long_climb(each(false, true))
  for item in in_order(2, :backward) { plan.lower_ceiling(item, F64(item) - 3.0) }
}

test "a ceiling that's refused doesn't look at the whole queue" {
  var plan = lookahead.start_plan_by(0.0, reach, reach)
  for _ in 0..20 { plan.add(Item { ceiling: 9.0 }, Gap { amount: 1.0 }) }
  first = plan.take_settled().answers.size
  for _ in 0..queue_size { plan.add(Item { ceiling: 9.0 }, Gap {}) }
  for _ in 0..queue_size { expect plan.lower_ceiling(first, 1.0) fails :too_late(_) }
}
