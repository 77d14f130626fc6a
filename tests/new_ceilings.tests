// Worked examples of lowering a ceiling, and what's refused. Bad gaps are in bad_gaps.tests.
import lookahead { Amounts, Item, LowerProblem }
import ./helpers { faster, plan_of, told }

test "a lowered ceiling holds down the items on both sides, and can settle some" {
  var plan = plan_of([9; 5], rise: 3, fall: 2)
  expect told(plan.take_settled()) == ""
  plan.lower_ceiling(2, 1)
  expect plan.waiting() == 5
  expect told(plan.take_settled()) == "0: 5 (2), 1: 3 (2), 2: 1 (2)"
  expect told(plan.finish()) == "3: 4 (2), 4: 7 (2), falling 0-2 by 2, rising 2-4 by 2"
}

test "a lowered ceiling holds down an item that's added afterward" {
  var plan = plan_of([6; 6], rise: 2, fall: 2)
  expect told(plan.take_settled()) == "0: 6 (0), 1: 6 (1), 2: 6 (2)"
  plan.lower_ceiling(5, 1)
  expect told(plan.take_settled()) == ""
  plan.add(Item { ceiling: 6 }, Amounts { rise: 2, fall: 2 })
  expect told(plan.finish())
    == "3: 5 (5), 4: 3 (5), 5: 1 (5), 6: 3 (5), holding 0-2 by 0, falling 2-5 by 5, rising 5-6 by 5"
}

test "a take sees a lowered ceiling or a new fall, after takes at which nothing could settle" {
  no_fall = Amounts { rise: 2, fall: 0 }
  var plan = lookahead.start_plan(0)
  for _ in 0..3 {
    plan.add(Item { ceiling: 5 }, no_fall)
    expect told(plan.take_settled()) == ""
  }

  plan.lower_ceiling(1, 0)
  expect told(plan.take_settled()) == "0: 0 (1), 1: 0 (1)"
  plan.add(Item { ceiling: 5 }, no_fall)
  expect told(plan.take_settled()) == ""
  plan.add(Item { ceiling: 5 }, Amounts { rise: 2, fall: 2 })
  expect told(plan.take_settled()) == "2: 2 (1), holding 0-1 by 1"
  expect told(plan.finish()) == "3: 4 (1), 4: 5 (4), rising 1-4 by 1"
}

test "a ceiling that comes down to its item's value becomes the cause" {
  var plan = plan_of([0, 9, 9, 9], rise: 2, fall: 1)
  plan.lower_ceiling(2, 4)
  expect told(plan.finish())
    == "0: 0 (0), 1: 2 (0), 2: 4 (2), 3: 6 (2), rising 0-2 by 0, rising 2-3 by 2"
}

test "a ceiling that stays above its item's value doesn't become the cause" {
  var plan = plan_of([0, 9, 9, 9], rise: 2, fall: 1)
  plan.lower_ceiling(2, 5)
  expect told(plan.finish()) == "0: 0 (0), 1: 2 (0), 2: 4 (0), 3: 6 (0), rising 0-3 by 0"
}

test "a ceiling can be lowered again, and never goes up" {
  var plan = plan_of([8; 3], rise: 1, fall: 1)
  for ceiling in [5, 3, 7] { plan.lower_ceiling(1, ceiling) }
  plan.lower_ceiling(0, 20)
  expect told(plan.finish()) == "0: 4 (1), 1: 3 (1), 2: 4 (1), falling 0-1 by 1, rising 1-2 by 1"
}

test "a ceiling under a floor is accepted, and conflicts quote it" {
  var plan = lookahead.start_plan(0)
  for floor in [6, 4, 5] {
    plan.add(Item { ceiling: 9, floor }, Amounts { rise: 3, fall: 2 })
  }

  plan.lower_ceiling(1, 2)
  expect told(plan.finish())
    == "item 0 has a floor of 6, but the ceiling of 2 at item 1 holds it to 4, "
      + "item 1 has a floor of 4, but the ceiling of 2 at item 1 holds it to 2, "
      + "2: 5 (1), falling 0-1 by 1, rising 1-2 by 1"
}

test "a refused ceiling's problem names the item, or says that the plan has finished" {
  var plan = lookahead.start_plan(-12.0)
  expect plan.lower_ceiling(0, -1.0) fails :not_added(0)
  for _ in 0..3 {
    plan.add(Item { ceiling: 0.0 }, Amounts { rise: 1.0, fall: 6.0 })
  }

  expect told(plan.take_settled()) == "0: 0 (0)"

  expect plan.lower_ceiling(0, -1.0) fails :handed_out(0)
  expect plan.lower_ceiling(0, 1.0) fails :handed_out(0)
  expect plan.lower_ceiling(3, -1.0) fails :not_added(3)
  expect plan.lower_ceiling(-1, -1.0) fails :not_added(-1)
  expect plan.lower_ceiling(2, F64.nan()) fails :not_a_number(2)
  expect plan.lower_ceiling(2, -13.0) fails :under_lowest(2)
  expect told(plan.finish()) == "1: 0 (1), 2: 0 (2), holding 0-2 by 0"
  expect plan.lower_ceiling(2, -1.0) fails :finished
}

test "a speed's ceiling can be lowered to a stop" {
  var plan = lookahead.start_plan_by(0.0, faster, faster)
  plan.add(Item { ceiling: 6.0 })
  for distance in [16.0, 9.0, 16.0] { plan.add(Item { ceiling: 6.0 }, distance) }
  plan.lower_ceiling(2, 0.0)
  expect told(plan.take_settled()) == "0: 5 (2), 1: 3 (2), 2: 0 (2)"
  expect told(plan.finish()) == "3: 4 (2), falling 0-2 by 2, rising 2-3 by 2"
}

test "a ceiling is too late if a value that was handed out can't fall to it" {
  var plan = plan_of([6; 6], rise: 2, fall: 2)
  expect told(plan.take_settled()) == "0: 6 (0), 1: 6 (1), 2: 6 (2)"
  expect plan.lower_ceiling(3, each(0..4)) fails :too_late(3)
  expect plan.lower_ceiling(4, each(0..2)) fails :too_late(4)
  expect told(plan.finish()) == "3: 6 (3), 4: 6 (4), 5: 6 (5), holding 0-5 by 0"
}

test "a ceiling that can only just be reached is in time" {
  var plan = plan_of([6; 6], rise: 2, fall: 2)
  _ = plan.take_settled()
  plan.lower_ceiling(3, 4)
  plan.lower_ceiling(4, 2)
  plan.lower_ceiling(5, 0)
  expect told(plan.finish())
    == "3: 4 (3), 4: 2 (4), 5: 0 (5), holding 0-2 by 0, "
      + "falling 2-3 by 3, falling 3-4 by 4, falling 4-5 by 5"
}

test "a ceiling far down the queue is too late by one, and then in time" {
  var plan = plan_of([20; 41], rise: 1, fall: 1)
  expect told(plan.take_settled()) == List.filled_by(21, at => "{at}: 20 ({at})").join(", ")
  expect plan.lower_ceiling(35, 4) fails :too_late(35)
  plan.lower_ceiling(35, 5)

  answers = List.filled_by(20, at => "{21 + at}: {5 + (at - 14).abs()} (35)").join(", ")
  expect told(plan.finish())
    == "{answers}, holding 0-20 by 0, falling 20-35 by 35, rising 35-40 by 35"
}

test "what has to fall is the value that was handed out, and not its ceiling" {
  var plan = plan_of([0, 9, 9, 9], rise: 2, fall: 1)
  expect told(plan.take_settled()) == "0: 0 (0), 1: 2 (0)"
  expect plan.lower_ceiling(2, 0) fails :too_late(2)
  plan.lower_ceiling(2, 1)
  expect told(plan.finish())
    == "2: 1 (2), 3: 3 (2), rising 0-1 by 0, falling 1-2 by 2, rising 2-3 by 2"
}

fn sentence(problem: LowerProblem) -> Text { "{problem}" }

test sentence {
  :not_added(1)    => "item 1 hasn't been added"
  :handed_out(2)   => "item 2 has already been handed out"
  :not_a_number(3) => "the new ceiling for item 3 isn't a number"
  :under_lowest(4) => "the new ceiling for item 4 is under the lowest that was declared"
  :bad_rise(5)     => "the limit on rising across gap 5 is negative, or isn't a number"
  :bad_fall(6)     => "the limit on falling across gap 6 is negative, or isn't a number"
  :too_late(7)     => "a value that was handed out can't fall to the new ceiling for item 7 in time"
  :finished        => "the plan has finished, so no ceiling can be lowered"
}
