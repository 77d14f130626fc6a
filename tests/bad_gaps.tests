// What a running plan does with a gap that's missing, or has a bad limit. It's refused while the
// caller can still mend it, unless it's only bad for a value that a take or the finish comes to.
import lookahead { Amounts, Item, Plan }
import random
import ./helpers { bad_at, faster, moved, steady, told, up_a_gear }

const by_ones = Amounts { rise: 1.0, fall: 1.0 }

test "a missing gap or a bad amount is named, and uses up no number" {
  is_taken = each(false, true)
  var plan = lookahead.start_plan(-12.0)
  for number in 0..3 {
    plan.add(Item { ceiling: -12.0 }, by_ones)
    if is_taken { _ = plan.take_settled() }

    next = Item { ceiling: 0.0 }
    expect plan.add(next) fails :missing_gap(gap) and gap == number
    for bad in [-1.0, F64.nan()] {
      expect plan.add(next, Amounts { ..by_ones, rise: bad }) fails :bad_rise(gap) and gap == number
      expect plan.add(next, Amounts { ..by_ones, fall: bad }) fails :bad_fall(gap) and gap == number
    }

    expect plan.waiting() == if is_taken { 0 } else { number + 1 }
  }
}

test "the first item needs no gap, and one that it brings is ignored" {
  var plan = lookahead.start_plan(0)
  plan.add(Item { ceiling: 5 }, each(none, some(Amounts { rise: -1, fall: -1 })))
  expect plan.waiting() == 1
}

test "an add refuses a negative amount even where the sum would be unchanged" {
  item = Item { ceiling: 1e30 }
  var plan = lookahead.start_plan(1e30)
  plan.add(item)
  expect plan.add(item, Amounts { ..by_ones, rise: -1.0 }) fails :bad_rise(0)
  expect plan.add(item, Amounts { ..by_ones, fall: -1.0 }) fails :bad_fall(0)
}

test "an add refuses a negative amount at the least Int, and names the rise if both are bad" {
  item = Item { ceiling: Int.min_value() }
  var plan = lookahead.start_plan(item.ceiling)
  plan.add(item)
  expect plan.add(item, Amounts { rise: -1, fall: each(0, -1) }) fails :bad_rise(0)
  expect plan.add(item, Amounts { rise: 0, fall: -1 }) fails :bad_fall(0)
}

fn by_size_of_rise(gap: Amounts<Int>, value: Int) -> Int { value + gap.rise.abs() }

test "what a gap's Amounts may be is up to the caller's own functions" {
  var plan = lookahead.start_plan_by(0, by_size_of_rise, by_size_of_rise)
  for ceiling in [0, 9] { plan.add(Item { ceiling }, Amounts { rise: -2, fall: -1 }) }
  expect told(plan.finish()) == "0: 0 (0), 1: 2 (0), rising 0-1 by 0"
}

test "a bad answer from rise_to fails the add" {
  var plan = lookahead.start_plan_by(0, moved, moved)
  plan.add(Item { ceiling: 5 })
  expect plan.add(Item { ceiling: 5 }, -1) fails :bad_rise(0)

  var gears = lookahead.start_plan_by((0, 0.0), up_a_gear, up_a_gear)
  gears.add(Item { ceiling: (1, 9.0) })
  expect gears.add(Item { ceiling: (3, 9.0) }, F64.nan()) fails :bad_rise(0)
}

fn moved_back(amount: Int, value: Int) -> Int { value - amount }

test "a bad answer from fall_from fails the add, naming the gap from the plan's start" {
  var plan = lookahead.start_plan_by(0, moved, moved_back)
  for ceiling in [5, 5, 0] { plan.add(Item { ceiling }, 0) }
  expect plan.take_settled().answers.size == 3

  plan.add(Item { ceiling: 5 }, 0)
  expect plan.add(Item { ceiling: 5 }, 1) fails :bad_fall(3)
  expect plan.waiting() == 1
}

fn braking(distance: F64, speed: F64) -> F64 { faster(0.5 * distance, speed) }

test "a distance that rounds to just under zero is refused, and the plan goes on" {
  var plan = lookahead.start_plan_by(0.0, faster, braking)
  plan.add(Item { ceiling: 5.0 })
  expect plan.add(Item { ceiling: each(0.0, 5.0) }, 0.3 - (0.1 + 0.2)) fails :bad_fall(0)
  expect plan.waiting() == 1

  plan.add(Item { ceiling: 0.0 }, 18.0)
  expect told(plan.take_settled()) == "0: 3 (1), 1: 0 (1)"
  expect told(plan.finish()) == "falling 0-1 by 1"
}

fn eased(share: F64, gain: F64) -> F64 { 1.0 - (1.0 - gain) * (1.0 - share) }

test "a ceiling that the formula rounds to just under is refused, whether it's added or lowered" {
  var plan = lookahead.start_plan_by(0.0, eased, eased)
  plan.add(Item { ceiling: 1.0 })
  expect plan.add(Item { ceiling: 0.1 }, 0.0) fails :bad_fall(0)
  plan.add(Item { ceiling: 1.0 }, 0.0)
  expect plan.lower_ceiling(1, 0.1) fails :bad_fall(0)

  plan.add(Item { ceiling: 0.5 }, 0.5)
  expect told(plan.finish())
    == "0: 0.75 (2), 1: 0.75 (2), 2: 0.5 (2), holding 0-1 by 2, falling 1-2 by 2"
}

test "a bad answer from rise_to partway up a new ceiling's ramp refuses it, and changes no item" {
  var plan = lookahead.start_plan_by(0, bad_at, steady(_, _, 1))
  for ceiling in [0, 0, 9, 9, 9] {
    plan.add(Item { ceiling }, if ceiling == 0 { -1 } else { 9 })
  }

  expect told(plan.take_settled()) == "0: 0 (0), 1: 0 (1), 2: 1 (1), holding 0-1 by 0"

  plan.add(Item { ceiling: 9 }, 1)
  expect plan.lower_ceiling(3, 0) fails :bad_rise(4)
  expect told(plan.finish()) == "3: 2 (1), 4: 3 (1), 5: 4 (1), rising 1-5 by 1"
}

test "a bad answer from fall_from for a new ceiling refuses it, and changes no item" {
  var plan = lookahead.start_plan_by(0, steady(_, _, 1), bad_at)
  for ceiling in [0, 9, 9, 9, 9] { plan.add(Item { ceiling }, -1) }
  expect told(plan.take_settled()) == "0: 0 (0), 1: 1 (0), 2: 2 (0)"

  plan.add(Item { ceiling: 9 }, 1)
  expect plan.lower_ceiling(5, 1) fails :bad_fall(4)
  expect told(plan.finish()) == "3: 3 (0), 4: 4 (0), 5: 5 (0), rising 0-5 by 0"
}

test "a bad answer on the way down from the last value handed out refuses a new ceiling" {
  var plan = lookahead.start_plan_by(0, steady(_, _, 1), bad_at)
  for _ in 0..6 { plan.add(Item { ceiling: 4 }, -1) }
  expect told(plan.take_settled()) == "0: 4 (0), 1: 4 (1)"

  for bad in [2, -1] { plan.add(Item { ceiling: 4 }, bad) }
  expect plan.lower_ceiling(7, 1) fails :bad_fall(5)
  expect told(plan.finish())
    == "2: 4 (2), 3: 4 (3), 4: 4 (4), 5: 4 (5), 6: 4 (6), 7: 4 (7), holding 0-7 by 0"
}

test "a bad answer for a value that the item can't rise to doesn't refuse its ceiling" {
  var plan = lookahead.start_plan_by(0, steady(_, _, 1), bad_at)
  plan.add(Item { ceiling: 0 })
  expect told(plan.take_settled()) == "0: 0 (0)"

  plan.add(Item { ceiling: 9 }, 5)
  plan.lower_ceiling(1, 5)
  expect told(plan.finish()) == "1: 1 (0), rising 0-1 by 0"
}

// Each gap brings its number.
fn bad_at_gap_three(gap: Int, value: Int) -> Int {
  if gap == 3 and value == 3 { 2 } else { value + 2 }
}

test "a new ceiling that's both too late and bad is refused for the gap" {
  var plan = lookahead.start_plan_by(0, steady(_, _, 2), bad_at_gap_three)
  for at in 0..6 { plan.add(Item { ceiling: 6 }, at - 1) }
  expect told(plan.take_settled()) == "0: 6 (0), 1: 6 (1), 2: 6 (2)"

  expect plan.lower_ceiling(3, 1) fails :bad_fall(3)
  expect plan.lower_ceiling(3, 2) fails :too_late(3)
  plan.lower_ceiling(3, 4)
  expect told(plan.finish())
    == "3: 4 (3), 4: 6 (4), 5: 6 (5), "
      + "holding 0-2 by 0, falling 2-3 by 3, rising 3-4 by 3, holding 4-5 by 4"
}

// Each gap brings its number.
fn bad_for_three(gap: Int, value: Int) -> Int {
  if gap == 0 and value <= 3 { 2 } else { value + 2 }
}

test "a new ceiling is refused for a later item's gap, but a value in between fails the finish" {
  var plan = lookahead.start_plan_by(0, steady(_, _, 2), bad_for_three)
  plan.add(Item { ceiling: 9 })
  plan.add(Item { ceiling: 9 }, 0)
  expect plan.lower_ceiling(1, 3) fails :bad_fall(0)
  expect plan.lower_ceiling(0, 1) fails :bad_fall(0)

  plan.add(Item { ceiling: 1 }, 1)
  expect plan.finish() fails :bad_fall(0)
  expect plan.waiting() == 3

  plan.lower_ceiling(1, 2)
  expect told(plan.finish()) == "0: 2 (1), 1: 2 (1), 2: 1 (2), holding 0-1 by 1, falling 1-2 by 2"
}

test "a bad answer for a value in between fails the finish, and the plan stays open" {
  var plan = lookahead.start_plan_by(0, steady(_, _, 5), bad_at)
  for (ceiling, bad) in [(5, -1), (5, -1), (5, 2), (1, -1)] { plan.add(Item { ceiling }, bad) }
  expect plan.finish() fails :bad_fall(1)
  expect plan.waiting() == 4
  expect plan.add(Item { ceiling: 5 }, -1) succeeds
}

test "a bad answer for a value in between fails the take, naming the gap from the plan's start" {
  var plan = lookahead.start_plan_by(0, steady(_, _, 5), bad_at)
  for ceiling in [5, 5, 0] { plan.add(Item { ceiling }, -1) }
  expect plan.take_settled().answers.size == 3

  for bad in [-1, 1, -1] { plan.add(Item { ceiling: 5 }, bad) }
  expect plan.take_settled() fails :bad_fall(3)
  expect plan.waiting() == 3
}

test "a take that fails for a value in between can succeed after an add" {
  var plan = lookahead.start_plan_by(0, steady(_, _, 2), bad_at)
  for bad in [-1, 1, -1] { plan.add(Item { ceiling: 5 }, bad) }
  for _ in 0..2 { expect plan.take_settled() fails :bad_fall(0) }
  expect plan.waiting() == 3

  plan.add(Item { ceiling: 5 }, -1)
  expect told(plan.take_settled()) == ""
  expect told(plan.finish()) == "0: 5 (0), 1: 5 (1), 2: 5 (2), 3: 5 (3), holding 0-3 by 0"
}

// The limit on falling gives a bad answer for each of the values in `bad`.
data Gap { rise: Int, fall: Int, bad: List<Int> }

// An item's ceiling, and the gap before it.
data Stage { ceiling: Int, gap: Gap }

const lowest = 1
const highest = 8

fn rise_to(gap: Gap, before: Int) -> Int { before + gap.rise }

fn fall_from(gap: Gap, after: Int) -> Int {
  if gap.bad.has(after) { after - 1 } else { after + gap.fall }
}

// The first gap that would be refused if these items were added one by one.
fn refused_gap(course: [Stage]) -> Int? {
  var most = course[0].ceiling
  for at in 1..course.size {
    Stage { ceiling, gap } = course[at]
    most = min(ceiling, most + gap.rise)
    if gap.bad.has(lowest) or gap.bad.has(most) { return at - 1 }
  }

  none
}

fn expect_add(edit plan: Plan<Int, Gap>, edit course: List<Stage>, stage: Stage) {
  if refused_gap(course + [stage]) is some(gap) {
    expect plan.add(Item { ceiling: stage.ceiling }, stage.gap) fails :bad_fall(at) and at == gap
  } else {
    plan.add(Item { ceiling: stage.ceiling }, stage.gap)
    course.push(stage)
  }
}

fn expect_lowering(edit plan: Plan<Int, Gap>, edit course: List<Stage>, item: Int, ceiling: Int) {
  var lowered = copy course
  lowered[item].ceiling = min(course[item].ceiling, ceiling)
  if refused_gap(lowered) is some(gap) {
    expect plan.lower_ceiling(item, ceiling) fails :bad_fall(at) and at == gap
    return
  }

  // The way down from the last value handed out may be too long, or meet a value in between.
  plan.lower_ceiling(item, ceiling) catch problem {
    expect plan.waiting() < course.size
    expect problem == :too_late(item)
      or (problem is :bad_fall(gap) and gap < item and is_bad_in_between(course, gap))
    return
  }

  course = lowered
}

// Whether the gap's limit is bad for a value under the most that the item after it can rise to.
fn is_bad_in_between(course: [Stage], gap: Int) -> Bool {
  var most = course[0].ceiling
  for stage in course[1..gap + 2] { most = min(stage.ceiling, most + stage.gap.rise) }
  course[gap + 1].gap.bad.any(value => lowest < value < most)
}

test "a bad gap is refused at once, unless it's only bad for a value in between" (seed: u32) {
  var rng = random.new(seed), course = List<Stage>()
  var plan = lookahead.start_plan_by(lowest, rise_to, fall_from)
  for round in 0..30 {
    bad = List.filled_by(rng.below(3), _ => rng.below(highest + 1))
    gap = Gap { rise: rng.below(3), fall: rng.below(3), bad }
    expect_add(edit plan, edit course, Stage { ceiling: highest - rng.below(4), gap })

    if plan.waiting() > 0 {
      item = course.size - 1 - rng.below(plan.waiting())
      expect_lowering(edit plan, edit course, item, lowest + rng.below(highest))
    }

    if round == 29 or rng.below(4) == 0 {
      _ = (if round == 29 { plan.finish() } else { plan.take_settled() }) catch problem {
        expect problem is :bad_fall(at) and is_bad_in_between(course, at)
      }
    }
  }
}
