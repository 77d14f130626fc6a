// What a running plan refuses of its lowest ceiling and its items. Gaps are in bad_gaps.tests.
import lookahead { Amounts, Item, PlanProblem }
import ./helpers { up_a_gear }

const by_ones = Amounts { rise: 1.0, fall: 1.0 }

test "a lowest ceiling of NaN is refused" {
  expect lookahead.start_plan(F64.nan()) fails :lowest_not_a_number
  expect lookahead.start_plan(F32.nan()) fails :lowest_not_a_number
  expect lookahead.start_plan_by((1, F64.nan()), up_a_gear, up_a_gear) fails :lowest_not_a_number
}

test "a bad item is named, and uses up no number" {
  (nan, is_taken) = (F64.nan(), each(false, true))
  var plan = lookahead.start_plan(-12.0)
  for number in 0..3 {
    expect plan.add(Item { ceiling: -13.0 }, by_ones) fails :under_lowest(at) and at == number
    expect plan.add(Item { ceiling: nan }, by_ones) fails :not_a_number(at) and at == number
    expect plan.add(Item { ceiling: 0.0, floor: nan }, by_ones) fails :not_a_number(at)
      and at == number
    plan.add(Item { ceiling: -12.0 }, by_ones)
    if is_taken { _ = plan.take_settled() }
    expect plan.waiting() == if is_taken { 0 } else { number + 1 }
  }
}

test "nothing can be added after the finish, and nothing is handed out twice" {
  count = each(0, 1, 3)
  var plan = lookahead.start_plan(0.0)
  for _ in 0..count { plan.add(Item { ceiling: 1.0 }, by_ones) }
  expect plan.finish().answers.size == count
  expect plan.add(Item { ceiling: 1.0 }, by_ones) fails :finished
  expect plan.waiting() == 0 and plan.finish() == lookahead.Batch {}
  expect plan.take_settled() == lookahead.Batch {}
}

fn sentence(problem: PlanProblem) -> Text { "{problem}" }

test sentence {
  :lowest_not_a_number => "the lowest ceiling isn't a number"
  :not_a_number(1)     => "item 1 has a bound that isn't a number"
  :under_lowest(2)     => "item 2 has a ceiling under the lowest that was declared"
  :missing_gap(3)      => "gap 3 didn't come with the item after it"
  :bad_rise(4)         => "the limit on rising across gap 4 is negative, or isn't a number"
  :broken_promise(6)   => "the limit on falling across gap 6, or a later one, gave less for a higher value"
  :finished            => "the plan has finished, so nothing can be added"
  :bad_fall(5)         => "the limit on falling across gap 5 is negative, or isn't a number"
}
