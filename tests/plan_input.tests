// What a running plan refuses.
import lookahead { Amounts, Item, PlanProblem }
import ./helpers { bad_at, moved, steady, up_a_gear }

const by_ones = Amounts { rise: 1.0, fall: 1.0 }

test "a lowest ceiling of NaN is refused" {
  expect lookahead.start_plan(F64.nan()) fails :lowest_not_a_number
  expect lookahead.start_plan(F32.nan()) fails :lowest_not_a_number
  expect lookahead.start_plan_by((1, F64.nan()), up_a_gear, up_a_gear) fails :lowest_not_a_number
}

test "a bad item or gap is named, and uses up no number" {
  (nan, is_taken) = (F64.nan(), each(false, true))
  var plan = lookahead.start_plan(-12.0)
  for number in 0..3 {
    expect plan.add(Item { ceiling: -13.0 }, by_ones) fails :under_lowest(at) and at == number
    expect plan.add(Item { ceiling: nan }, by_ones) fails :not_a_number(at) and at == number
    expect plan.add(Item { ceiling: 0.0, floor: nan }, by_ones) fails :not_a_number(at)
      and at == number
    plan.add(Item { ceiling: -12.0 }, by_ones)
    if is_taken { _ = plan.take_settled() }

    next = Item { ceiling: 0.0 }
    expect plan.add(next) fails :missing_gap(gap) and gap == number
    for bad in [-1.0, nan] {
      expect plan.add(next, Amounts { ..by_ones, rise: bad }) fails :bad_rise(gap) and gap == number
      expect plan.add(next, Amounts { ..by_ones, fall: bad }) fails :bad_fall(gap) and gap == number
    }

    expect plan.waiting() == if is_taken { 0 } else { number + 1 }
  }
}

test "the first item needs no gap, and one that it brings is ignored" {
  var plan = lookahead.start_plan(0)
  plan.add(Item { ceiling: 5 }, each(none, some(Amounts { rise: -1, fall: -1 })))
  expect plan.waiting() == 1
}

test "a negative amount is refused even where adding it changes nothing" {
  item = Item { ceiling: 1e30 }
  var plan = lookahead.start_plan(1e30)
  plan.add(item)
  expect plan.add(item, Amounts { ..by_ones, rise: -1.0 }) fails :bad_rise(0)
  expect plan.add(item, Amounts { ..by_ones, fall: -1.0 }) fails :bad_fall(0)
}

test "a bad answer from rise_to fails the add" {
  var plan = lookahead.start_plan_by(0, moved, moved)
  plan.add(Item { ceiling: 5 })
  expect plan.add(Item { ceiling: 5 }, -1) fails :bad_rise(0)

  var gears = lookahead.start_plan_by((0, 0.0), up_a_gear, up_a_gear)
  gears.add(Item { ceiling: (1, 9.0) })
  expect gears.add(Item { ceiling: (3, 9.0) }, F64.nan()) fails :bad_rise(0)
}

fn moved_back(amount: Int, value: Int) -> Int { value - amount }

test "so does a bad answer from fall_from, naming the gap from the plan's start" {
  var plan = lookahead.start_plan_by(0, moved, moved_back)
  for ceiling in [5, 5, 0] { plan.add(Item { ceiling }, 0) }
  expect plan.take_settled().answers.size == 3

  plan.add(Item { ceiling: 5 }, 0)
  expect plan.add(Item { ceiling: 5 }, 1) fails :bad_fall(3)
  expect plan.waiting() == 1
}

test "a bad answer for a value in between fails the finish, and the plan stays open" {
  var plan = lookahead.start_plan_by(0, steady(_, _, 5), bad_at)
  for (ceiling, bad) in [(5, -1), (5, -1), (5, 2), (1, -1)] { plan.add(Item { ceiling }, bad) }
  expect plan.finish() fails :bad_fall(1)
  expect plan.waiting() == 4
  expect plan.add(Item { ceiling: 5 }, -1) succeeds
}

test "or it fails the take, naming the gap from the plan's start" {
  var plan = lookahead.start_plan_by(0, steady(_, _, 5), bad_at)
  for ceiling in [5, 5, 0] { plan.add(Item { ceiling }, -1) }
  expect plan.take_settled().answers.size == 3

  for bad in [-1, 1, -1] { plan.add(Item { ceiling: 5 }, bad) }
  expect plan.take_settled() fails :bad_fall(3)
  expect plan.waiting() == 3
}

test "nothing can be added after the finish, and nothing is handed out twice" {
  count = each(0, 1, 3)
  var plan = lookahead.start_plan(0.0)
  for _ in 0..count { plan.add(Item { ceiling: 1.0 }, by_ones) }
  expect plan.finish().answers.size == count
  expect plan.add(Item { ceiling: 1.0 }, by_ones) fails :finished
  expect plan.waiting() == 0 and plan.finish() == lookahead.Batch {}
  expect plan.take_settled() == lookahead.Batch {}
}

fn sentence(problem: PlanProblem) -> Text { "{problem}" }

test sentence {
  :lowest_not_a_number => "the lowest ceiling isn't a number"
  :not_a_number(1)     => "item 1 has a bound that isn't a number"
  :under_lowest(2)     => "item 2 has a ceiling under the lowest that was declared"
  :missing_gap(3)      => "gap 3 didn't come with the item after it"
  :bad_rise(4)         => "the limit on rising across gap 4 is negative, or isn't a number"
  :broken_promise(6)   => "the limit on falling across gap 6, or a later one, gave less for a higher value"
  :finished            => "the plan has finished, so nothing can be added"
  :bad_fall(5)         => "the limit on falling across gap 5 is negative, or isn't a number"
}
