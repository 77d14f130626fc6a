// Worked examples of a running plan.
import lookahead { Amounts, Item }
import ./helpers { after_adding, faster, plan_of, told }

test "an item waits until even the lowest ceiling couldn't reach it" {
  var plan = lookahead.start_plan(0)
  takes = [9, 9, 9, 9, 1, 9, 9, 9].map(ceiling => {
    after_adding(edit plan, ceiling, Amounts { rise: 3, fall: 2 })
  })

  expect takes[..5].all(text => text == "")
  expect takes[5..]
    == ["0: 9 (0), 1: 7 (4), 2: 5 (4), 3: 3 (4), 4: 1 (4)", "", "5: 4 (4), falling 0-4 by 4"]
  expect plan.waiting() == 2
  expect told(plan.finish()) == "6: 7 (4), 7: 9 (7), rising 4-7 by 4"
}

test "an item that the lowest ceiling could only tie with is settled" {
  var plan = lookahead.start_plan(0)
  takes = [4, 4, 4, 4, 0].map(ceiling => {
    after_adding(edit plan, ceiling, Amounts { rise: 2, fall: 2 })
  })

  expect takes == ["", "", "0: 4 (0)", "1: 4 (1)", "2: 4 (2), 3: 2 (4), 4: 0 (4), holding 0-2 by 0"]
  expect told(plan.finish()) == "falling 2-4 by 4"
}

test "a conflict is handed out once it's settled, and the plan goes on" {
  steep = Amounts { rise: 3, fall: 9 }
  var plan = lookahead.start_plan(0)
  expect after_adding(edit plan, 0, steep) == "0: 0 (0)"

  plan.add(Item { ceiling: 9, floor: 5 }, steep)
  plan.add(Item { ceiling: 9, floor: 6 }, steep)
  expect told(plan.take_settled())
    == "item 1 has a floor of 5, but the ceiling of 0 at item 0 holds it to 3"

  plan.add(Item { ceiling: 9, floor: 8 }, steep)
  expect after_adding(edit plan, 1, Amounts { rise: 3, fall: 2 }) == "2: 6 (0)"
  expect told(plan.finish())
    == "item 3 has a floor of 8, but the ceiling of 1 at item 4 holds it to 3, 4: 1 (4), "
      + "rising 0-2 by 0, falling 2-4 by 4"
}

test "a conflict quotes a ceiling that was handed out long ago" {
  var plan = lookahead.start_plan(0)
  for at in 0..1000 {
    _ = after_adding(edit plan, if at == 1 { 7 } else { 9999 }, Amounts { rise: 1, fall: 9999 })
  }

  plan.add(Item { ceiling: 9999, floor: 5000 }, Amounts { rise: 1, fall: 9999 })
  expect told(plan.finish())
    .contains("item 1000 has a floor of 5000, but the ceiling of 7 at item 1 holds it to 1006")
}

test "a level in decibels goes on after items are refused" {
  var plan = lookahead.start_plan(-12.0)
  plan.add(Item { ceiling: 0.0 })

  free = Amounts { rise: 1.0, fall: F64.infinity() }
  expect plan.add(Item { ceiling: -13.0 }, free) fails :under_lowest(1)
  expect plan.add(Item { ceiling: F64.nan() }, free) fails :not_a_number(1)
  expect plan.add(Item { ceiling: 0.0 }, Amounts { ..free, rise: -1.0 }) fails :bad_rise(0)

  expect after_adding(edit plan, 0.0, free) == "0: 0 (0)"
  expect after_adding(edit plan, -12.0, Amounts { rise: 1.0, fall: 6.0 }) == "1: -6 (2), 2: -12 (2)"
  expect told(plan.finish()) == "falling 0-2 by 2"
}

test "each gap brings the distance that a speed's limits need" {
  var plan = lookahead.start_plan_by(0.0, faster, faster)
  plan.add(Item { ceiling: 0.0 })
  expect told(plan.take_settled()) == "0: 0 (0)"

  takes = [(5.0, 16.0), (5.0, 9.0), (5.0, 9.0), (5.0, 16.0), (0.0, 9.0)].map(
    ((ceiling, distance)) => { after_adding(edit plan, ceiling, distance) }
  )

  expect takes == [
    "",
    "",
    "1: 4 (0)",
    "2: 5 (2)",
    "3: 5 (3), 4: 3 (5), 5: 0 (5), rising 0-2 by 0, holding 2-3 by 2",
  ]
  expect told(plan.finish()) == "falling 3-5 by 5"
}

test "a lone item waits, unless it's at the lowest ceiling" {
  gap = Amounts { rise: 9, fall: 9 }
  var plan = lookahead.start_plan(0)
  expect after_adding(edit plan, 5, gap) == "" and told(plan.finish()) == "0: 5 (0)"

  var level = lookahead.start_plan(5)
  expect after_adding(edit level, 5, gap) == "0: 5 (0)" and told(level.finish()) == ""
}

test "the finish hands out every item, with a conflict in place of a value under its floor" {
  var plan = lookahead.start_plan(0)
  for item in [Item { ceiling: 9, floor: 3 }, Item { ceiling: 9, floor: 3 }, Item { ceiling: 1 }] {
    plan.add(item, Amounts { rise: 1, fall: 1 })
  }

  expect told(plan.finish())
    == "0: 3 (2), item 1 has a floor of 3, but the ceiling of 1 at item 2 holds it to 2, 2: 1 (2), "
      + "falling 0-2 by 2"
}

test "a plan that's finished with no items gives nothing" {
  var plan = lookahead.start_plan(0)
  expect told(plan.finish()) == ""
}

test "a hold names a ceiling that it only meets many takes after it began" {
  var plan = lookahead.start_plan(0)
  for at, ceiling in [0] + List.filled(40, 9) + [2, 9, 2] {
    _ = after_adding(edit plan, ceiling, Amounts { rise: if at == 1 { 2 } else { 0 }, fall: 9 })
  }

  expect told(plan.finish()) == "43: 2 (43), holding 1-43 by 41"
}

test "a copy of a plan goes its own way" {
  var plan = plan_of([4; 4], rise: 2, fall: 2)
  expect told(plan.take_settled()) == "0: 4 (0), 1: 4 (1)"

  var other = copy plan
  other.lower_ceiling(3, 0)
  expect told(other.finish()) == "2: 2 (3), 3: 0 (3), holding 0-1 by 0, falling 1-3 by 3"

  plan.add(Item { ceiling: 4 }, Amounts { rise: 2, fall: 2 })
  expect told(plan.finish()) == "2: 4 (2), 3: 4 (3), 4: 4 (4), holding 0-4 by 0"
}

test "with no limits, a plan goes down to the least Int and back" {
  (least, free) = (Int.min_value(), Amounts { rise: Int.max_value(), fall: Int.max_value() })
  var plan = lookahead.start_plan(least)
  expect after_adding(edit plan, 7, free) == ""
  expect after_adding(edit plan, -3, free) == "0: 7 (0)"

  plan.lower_ceiling(1, least)
  expect told(plan.take_settled()) == "1: {least} (1)"

  plan.add(Item { ceiling: 7 }, free)
  expect told(plan.finish()) == "2: 7 (2), falling 0-1 by 1, rising 1-2 by 1"
}
