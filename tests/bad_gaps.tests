// A bad limit on falling is refused while the caller can still mend the gap.
import lookahead { Item }
import ./plan { faster, told }

fn braking(distance: F64, speed: F64) -> F64 { faster(0.5 * distance, speed) }

test "a distance that rounds to just under zero is refused, and the plan goes on" {
  var plan = lookahead.start_plan_by(0.0, faster, braking)
  plan.add(Item { ceiling: 5.0 })
  expect plan.add(Item { ceiling: each(0.0, 5.0) }, 0.3 - (0.1 + 0.2)) fails :bad_fall(0)
  expect plan.waiting() == 1

  plan.add(Item { ceiling: 0.0 }, 18.0)
  expect told(plan.take_settled()) == "0: 3 (1), 1: 0 (1)"
  expect told(plan.finish()) == "falling 0-1 by 1"
}

fn eased(share: F64, gain: F64) -> F64 { 1.0 - (1.0 - gain) * (1.0 - share) }

test "a ceiling that the formula rounds to just under is refused, whether it's added or lowered" {
  var plan = lookahead.start_plan_by(0.0, eased, eased)
  plan.add(Item { ceiling: 1.0 })
  expect plan.add(Item { ceiling: 0.1 }, 0.0) fails :bad_fall(0)
  plan.add(Item { ceiling: 1.0 }, 0.0)
  expect plan.lower_ceiling(1, 0.1) fails :bad_fall(0)

  plan.add(Item { ceiling: 0.5 }, 0.5)
  expect told(plan.finish())
    == "0: 0.75 (2), 1: 0.75 (2), 2: 0.5 (2), holding 0-1 by 2, falling 1-2 by 2"
}

// Each gap brings its number.
fn by_two(_gap: Int, value: Int) -> Int { value + 2 }

fn bad_for_three(gap: Int, value: Int) -> Int {
  if gap == 0 and value <= 3 { 2 } else { value + 2 }
}

test "a new ceiling is refused for a later item's gap, but a value in between fails the finish" {
  var plan = lookahead.start_plan_by(0, by_two, bad_for_three)
  plan.add(Item { ceiling: 9 })
  plan.add(Item { ceiling: 9 }, 0)
  expect plan.lower_ceiling(1, 3) fails :bad_fall(0)
  expect plan.lower_ceiling(0, 1) fails :bad_fall(0)

  plan.add(Item { ceiling: 1 }, 1)
  expect plan.finish() fails :bad_fall(0)
  expect plan.waiting() == 3

  plan.lower_ceiling(1, 2)
  expect told(plan.finish()) == "0: 2 (1), 1: 2 (1), 2: 1 (2), holding 0-1 by 1, falling 1-2 by 2"
}
