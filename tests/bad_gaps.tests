// A bad limit on falling is refused while the caller can still mend the gap.
import lookahead { Item, Plan }
import random
import ./helpers { faster, steady, told }

fn braking(distance: F64, speed: F64) -> F64 { faster(0.5 * distance, speed) }

test "a distance that rounds to just under zero is refused, and the plan goes on" {
  var plan = lookahead.start_plan_by(0.0, faster, braking)
  plan.add(Item { ceiling: 5.0 })
  expect plan.add(Item { ceiling: each(0.0, 5.0) }, 0.3 - (0.1 + 0.2)) fails :bad_fall(0)
  expect plan.waiting() == 1

  plan.add(Item { ceiling: 0.0 }, 18.0)
  expect told(plan.take_settled()) == "0: 3 (1), 1: 0 (1)"
  expect told(plan.finish()) == "falling 0-1 by 1"
}

fn eased(share: F64, gain: F64) -> F64 { 1.0 - (1.0 - gain) * (1.0 - share) }

test "a ceiling that the formula rounds to just under is refused, whether it's added or lowered" {
  var plan = lookahead.start_plan_by(0.0, eased, eased)
  plan.add(Item { ceiling: 1.0 })
  expect plan.add(Item { ceiling: 0.1 }, 0.0) fails :bad_fall(0)
  plan.add(Item { ceiling: 1.0 }, 0.0)
  expect plan.lower_ceiling(1, 0.1) fails :bad_fall(0)

  plan.add(Item { ceiling: 0.5 }, 0.5)
  expect told(plan.finish())
    == "0: 0.75 (2), 1: 0.75 (2), 2: 0.5 (2), holding 0-1 by 2, falling 1-2 by 2"
}

// Each gap brings its number.
fn bad_for_three(gap: Int, value: Int) -> Int {
  if gap == 0 and value <= 3 { 2 } else { value + 2 }
}

test "a new ceiling is refused for a later item's gap, but a value in between fails the finish" {
  var plan = lookahead.start_plan_by(0, steady(_, _, 2), bad_for_three)
  plan.add(Item { ceiling: 9 })
  plan.add(Item { ceiling: 9 }, 0)
  expect plan.lower_ceiling(1, 3) fails :bad_fall(0)
  expect plan.lower_ceiling(0, 1) fails :bad_fall(0)

  plan.add(Item { ceiling: 1 }, 1)
  expect plan.finish() fails :bad_fall(0)
  expect plan.waiting() == 3

  plan.lower_ceiling(1, 2)
  expect told(plan.finish()) == "0: 2 (1), 1: 2 (1), 2: 1 (2), holding 0-1 by 1, falling 1-2 by 2"
}

// The limit on falling gives a bad answer for each of the values in `bad`.
data Gap { rise: Int, fall: Int, bad: List<Int> }

// An item's ceiling, and the gap before it.
data Stage { ceiling: Int, gap: Gap }

const lowest = 1
const highest = 8

fn rise_to(gap: Gap, before: Int) -> Int { before + gap.rise }

fn fall_from(gap: Gap, after: Int) -> Int {
  if gap.bad.has(after) { after - 1 } else { after + gap.fall }
}

// The first gap that would be refused if these items were added one by one.
fn refused_gap(course: [Stage]) -> Int? {
  var most = course[0].ceiling
  for at in 1..course.size {
    Stage { ceiling, gap } = course[at]
    most = min(ceiling, most + gap.rise)
    if gap.bad.has(lowest) or gap.bad.has(most) { return at - 1 }
  }

  none
}

fn expect_add(edit plan: Plan<Int, Gap>, edit course: List<Stage>, stage: Stage) {
  if refused_gap(course + [stage]) is some(gap) {
    expect plan.add(Item { ceiling: stage.ceiling }, stage.gap) fails :bad_fall(at) and at == gap
  } else {
    plan.add(Item { ceiling: stage.ceiling }, stage.gap)
    course.push(stage)
  }
}

fn expect_lowering(edit plan: Plan<Int, Gap>, edit course: List<Stage>, item: Int, ceiling: Int) {
  var lowered = copy course
  lowered[item].ceiling = min(course[item].ceiling, ceiling)
  if refused_gap(lowered) is some(gap) {
    expect plan.lower_ceiling(item, ceiling) fails :bad_fall(at) and at == gap
    return
  }

  // The way down from the last value handed out may be too long, or meet a value in between.
  plan.lower_ceiling(item, ceiling) catch problem {
    expect plan.waiting() < course.size
    expect problem == :too_late(item)
      or (problem is :bad_fall(gap) and gap < item and is_bad_in_between(course, gap))
    return
  }

  course = lowered
}

// Whether the gap's limit is bad for a value under the most that the item after it can rise to.
fn is_bad_in_between(course: [Stage], gap: Int) -> Bool {
  var most = course[0].ceiling
  for stage in course[1..gap + 2] { most = min(stage.ceiling, most + stage.gap.rise) }
  course[gap + 1].gap.bad.any(value => lowest < value < most)
}

test "a bad gap is refused at once, unless it's only bad for a value in between" (seed: u32) {
  var rng = random.new(seed), course = List<Stage>()
  var plan = lookahead.start_plan_by(lowest, rise_to, fall_from)
  for round in 0..30 {
    bad = List.filled_by(rng.below(3), _ => rng.below(highest + 1))
    gap = Gap { rise: rng.below(3), fall: rng.below(3), bad }
    expect_add(edit plan, edit course, Stage { ceiling: highest - rng.below(4), gap })

    if plan.waiting() > 0 {
      item = course.size - 1 - rng.below(plan.waiting())
      expect_lowering(edit plan, edit course, item, lowest + rng.below(highest))
    }

    if round == 29 or rng.below(4) == 0 {
      _ = (if round == 29 { plan.finish() } else { plan.take_settled() }) catch problem {
        expect problem is :bad_fall(at) and is_bad_in_between(course, at)
      }
    }
  }
}
