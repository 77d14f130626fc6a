// What the worked examples of a running plan share.
import lookahead { Amounts, Batch, Item, Plan }

// An item is written as number: value (cause).
pub fn told<V: Shown + Plain>(batch: Batch<V>) -> Text {
  answers = batch.answers.map(answer => match answer {
    :settled(settled) => "{settled.item}: {settled.value} ({settled.cause})"
    :conflict(conflict) => "{conflict}"
  })

  phases = batch.phases.map(phase => {
    "{phase.direction.name} {phase.first}-{phase.last} by {phase.cause}"
  })

  (answers + phases).join(", ")
}

// Adds an item that has no floor, and takes.
pub fn after_adding<V: Ordered + Shown + Plain, G: Owned>(
  edit plan: Plan<V, G>,
  ceiling: V,
  take gap: G,
) -> Text {
  plan.add(Item { ceiling }, gap)
  told(plan.take_settled())
}

// Every gap allows the same rise and fall, and the lowest ceiling is 0.
pub fn plan_of(ceilings: [Int], rise: Int, fall: Int) -> Plan<Int, Amounts<Int>> {
  var plan = lookahead.start_plan(0)
  for ceiling in ceilings { plan.add(Item { ceiling }, Amounts { rise, fall }) }
  plan
}

// A limit on a speed, where each gap brings its distance.
pub fn faster(distance: F64, speed: F64) -> F64 { (speed * speed + distance).sqrt() }

// A limit where each gap brings its amount.
pub fn moved(amount: Int, value: Int) -> Int { value + amount }

// A limit of the same amount at every gap, whatever the gap brings.
pub fn steady(_gap: Int, value: Int, amount: Int) -> Int { value + amount }

// A limit of 1, where each gap brings the one value that it gives a bad answer for.
pub fn bad_at(bad: Int, value: Int) -> Int {
  if value == bad { value - 1 } else { value + 1 }
}

// A limit where a value is a gear and a speed in that gear, and each gap brings the speed in the
// next gear.
pub fn up_a_gear(speed: F64, value: (Int, F64)) -> (Int, F64) { (value.0 + 1, speed) }
