// What happens when a limit gives less for a higher value, which its caller promised it wouldn't.
import lookahead { Batch, Item, Settled }
import ./courses { Gap, Stage, collect, draw_course, without_changes }
import ./helpers { after_adding, moved, steady, told }

fn only_to_zero(amount: Int, after: Int) -> Int {
  if after == 0 { amount } else { after }
}

test "a broken promise fails, and doesn't hand out a step that breaks a limit" {
  var plan = lookahead.start_plan_by(0, moved, only_to_zero)
  plan.add(Item { ceiling: 9 })
  expect after_adding(edit plan, 9, 9) == "0: 9 (0)"

  plan.add(Item { ceiling: 3 }, 9)
  expect plan.finish() fails :broken_promise(0)
  expect plan.waiting() == 2
}

// Each gap brings its number.
fn leap_from_one(gap: Int, before: Int) -> Int {
  if gap == 0 and before == 1 { 9 } else { before + 1 }
}

test "with a broken promise about rising, a new ceiling can raise the items after it" {
  var plan = lookahead.start_plan_by(0, leap_from_one, steady(_, _, 9))
  for at, ceiling in [2, 5, 9] { plan.add(Item { ceiling }, at - 1) }
  plan.lower_ceiling(0, 1)
  expect told(plan.finish()) == "0: 1 (0), 1: 5 (1), 2: 6 (1), rising 0-1 by 0, rising 1-2 by 1"
}

test "with a broken promise about falling, a whole list can report a floor that could be met" {
  items = [Item { ceiling: 9, floor: 9 }, Item { ceiling: 1 }]
  expect lookahead.highest_by(
    items,
    (_, before) => before + 9,
    (_, after) => if after == 0 { 9 } else { after + 1 },
  ) fails problem
    and "{problem}" == "item 0 has a floor of 9, but the ceiling of 1 at item 1 holds it to 2"
}

fn uneven_rise(gap: Gap, before: Int) -> Int { before + gap.rise[before] }
fn uneven_fall(gap: Gap, after: Int) -> Int { after + 2 * gap.fall[after] }

// Makes the course's calls, and carries on after those that fail. Its floors are left out, and its
// last stage has the finish in place of a take.
fn expect_safe(course: [Stage]) {
  var plan = lookahead.start_plan_by(0, uneven_rise, uneven_fall)
  var ceilings = List<Int>(), all = Batch<Int> {}
  for at, stage in course {
    plan.add(Item { ceiling: stage.ceiling }, stage.gap)
    ceilings.push(stage.ceiling)
    for change in stage.changes {
      item = at - change.back
      plan.lower_ceiling(item, change.ceiling) catch problem {
        expect item < all.answers.size or problem == :too_late(item)
        continue
      }

      ceilings[item] = min(ceilings[item], change.ceiling)
    }

    is_last = at == course.size - 1
    if is_last or stage.is_taken {
      collect(edit all, if is_last { plan.finish() } else { plan.take_settled() }) catch problem {
        expect problem == :broken_promise(all.answers.size - 1)
      }
    }

    expect plan.waiting() == at + 1 - all.answers.size
  }

  var before = 0
  for at, answer in all.answers {
    :settled(Settled { item, value, .. }) = answer else panic("no item has a floor")
    expect item == at and value <= ceilings[at]
    gap = course[at].gap
    if at > 0 {
      expect value <= uneven_rise(gap, before) and before <= uneven_fall(gap, value)
    }

    before = value
  }
}

test "with a broken promise, a call may fail, but no step that's handed out breaks a limit" (
  seed: u32,
) {
  expect_safe(without_changes(draw_course(seed, 30)))
}

test "with a broken promise, what's handed out keeps to its limits and its new ceilings" (
  seed: u32,
) {
  course = draw_course(seed, 30)
  expect_safe(course)
  expect_safe(course.map(stage => Stage { ..stage, is_taken: true }))
}
