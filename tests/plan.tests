// Worked examples of a running plan.
import lookahead { Amounts, Batch, Item }

// An item is written as number: value (cause).
fn told<V: Shown + Plain>(batch: Batch<V>) -> Text {
  answers = batch.answers.map(answer => match answer {
    :settled(settled) => "{settled.item}: {settled.value} ({settled.cause})"
    :conflict(conflict) => "{conflict}"
  })

  answers.join(", ")
}

test "the finish hands out every item, with a conflict in place of a value under its floor" {
  var plan = lookahead.start_plan(0)
  for item in [Item { ceiling: 9, floor: 3 }, Item { ceiling: 9, floor: 3 }, Item { ceiling: 1 }] {
    plan.add(item, Amounts { rise: 1, fall: 1 })
  }

  expect told(plan.finish())
    == "0: 3 (2), item 1 has a floor of 3, but the ceiling of 1 at item 2 holds it to 2, 2: 1 (2)"
}

test "a plan that's finished with no items gives nothing" {
  var plan = lookahead.start_plan(0)
  expect told(plan.finish()) == ""
}
