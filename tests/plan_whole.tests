// Compares a running plan with the call that's given the whole list, after every take. An item
// is settled if no later one could change its value or its cause, so that's decided by trying each
// item that could come next.
import lookahead { Amounts, Answer, Batch, Conflict, Item, Plan, Profile, Settled }
import random

// There are only six values, so ties are common.
type Value = Int where 0 <= it <= 5
type Move = Int where 0 <= it <= 3

// How far the value may move across a gap, for each value at the gap's lower end.
data Gap { rise: [Move; 6], fall: [Move; 6] }

// An item, the gap before it, and whether a take follows.
data Stage { ceiling: Value, floor: Value?, gap: Gap, is_taken: Bool }
type Course = List<Stage> where it.size <= 12

fn Stage.item(self) -> Item<Int> { Item { ceiling: @ceiling, floor: @floor.map(Int) } }

// A higher value reaches at least as far as any lower one.
fn reach(moves: [Move; 6], value: Int) -> Int {
  var most = value
  for lower in 0..=value { most = max(most, lower + moves[lower]) }
  most
}

fn rise_to(gap: Gap, before: Int) -> Int { reach(gap.rise, before) }
fn fall_from(gap: Gap, after: Int) -> Int { reach(gap.fall, after) }

fn whole(course: [Stage]) -> Profile<Int> {
  lookahead.highest_by(
    course.map(stage => Item<Int> { ceiling: stage.ceiling }),
    (gap, before) => rise_to(course[gap + 1].gap, before),
    (gap, after) => fall_from(course[gap + 1].gap, after),
  )
}

// What has to have been handed out, once the first `count` items have. The profile has no floors.
fn due<V: Ordered + Plain>(items: [Item<V>], profile: Profile<V>, count: Int) -> Batch<V> {
  answers = List.filled_by(count, item => {
    (value, cause) = (profile.values[item], profile.causes[item])
    if items[item].floor is some(floor) and value < floor {
      ceiling = items[cause].ceiling
      Answer<V>.conflict(Conflict { item, floor, highest: value, cause, ceiling })
    } else {
      Answer<V>.settled(Settled { item, value, cause })
    }
  })

  Batch { answers, phases: profile.phases.filter(phase => phase.last + 1 < count) }
}

fn collect<V: Plain>(edit all: Batch<V>, batch: Batch<V>) {
  all.answers.extend(batch.answers)
  all.phases.extend(batch.phases)
}

// Whether no next item, after a gap that allows any of these falls, would change this one.
fn is_settled(course: [Stage], lowest: Value, at: Int) -> Bool {
  now = whole(course)
  for ceiling in lowest..=5 {
    for fall in 0..=2 {
      gap = Gap { rise: [3; 6], fall: [fall; 6] }
      later = whole(course + [Stage { ceiling, floor: none, gap, is_taken: false }])
      if later.values[at] != now.values[at] or later.causes[at] != now.causes[at] { return false }
    }
  }

  true
}

fn expect_whole(course: [Stage], lowest: Value) {
  items = course.map(stage => stage.item())
  profile = whole(course)
  var plan = lookahead.start_plan_by(Int(lowest), rise_to, fall_from), all = Batch<Int> {}
  for at, stage in course {
    plan.add(items[at], stage.gap)
    if stage.is_taken {
      collect(edit all, plan.take_settled())
      expect all == due(items, profile, all.answers.size)
      for item in 0..=at {
        expect is_settled(course[..at + 1], lowest, item) == (item < all.answers.size)
      }

      expect plan.take_settled() == Batch {}
    }

    expect plan.waiting() == at + 1 - all.answers.size
  }

  collect(edit all, plan.finish())
  expect all == Batch { ..due(items, profile, items.size), phases: profile.phases }
}

test "a take hands out just what's settled, and it's what the whole list gives" (course: Course) {
  expect_whole(course, 0)
  expect_whole(course, course.map(stage => stage.ceiling).min() else 5)
}

fn draw_moves(draw: fn() -> Move) -> [Move; 6] { [draw(), draw(), draw(), draw(), draw(), draw()] }

// Mostly high ceilings and small moves, so that items wait and phases run on.
fn draw_course(seed: u32, size: Int) -> List<Stage> {
  var rng = random.new(seed)
  List.filled_by(size, _ => Stage {
    ceiling: if rng.below(4) == 0 { rng.below(6) } else { 4 + rng.below(2) },
    floor: if rng.below(3) == 0 { rng.below(6) } else { none },
    gap: Gap {
      rise: draw_moves(() => rng.below(2)),
      fall: draw_moves(() => rng.below(4) * rng.below(2)),
    },
    is_taken: rng.below(3) > 0,
  })
}

test "a take hands out just what's settled on longer lists, where phases run on" (seed: u32) {
  expect_whole(draw_course(seed, 16), 0)
}

// A new ceiling for the item that's this far back from the last one added.
data Change { back: Move, ceiling: Value }

// Makes the change to the plan and to the course, unless it would alter what has been handed out.
fn expect_change(
  edit plan: Plan<Int, Gap>,
  edit course: List<Stage>,
  all: Batch<Int>,
  change: Change,
) {
  item = course.size - 1 - change.back
  if item < 0 {
    expect plan.lower_ceiling(item, change.ceiling) fails :not_added(at) and at == item
  } else if item < all.answers.size {
    expect plan.lower_ceiling(item, change.ceiling) fails :handed_out(at) and at == item
  } else {
    var lowered = copy course
    lowered[item].ceiling = min(course[item].ceiling, change.ceiling)
    if all == due(lowered.map(stage => stage.item()), whole(lowered), all.answers.size) {
      plan.lower_ceiling(item, change.ceiling)
      course = lowered
    } else {
      expect plan.lower_ceiling(item, change.ceiling) fails :too_late(at) and at == item
      expect change.back > 0  // It's never too late for the last item added.
    }
  }
}

// Each stage's changes come after its item is added, and before its take.
fn expect_whole_as_lowered(stages: [(Stage, List<Change>)]) {
  var plan = lookahead.start_plan_by(0, rise_to, fall_from), all = Batch<Int> {}
  var course = List<Stage>()
  for (stage, changes) in stages {
    plan.add(stage.item(), stage.gap)
    course.push(stage)
    for change in changes {
      expect_change(edit plan, edit course, all, change)
      expect plan.waiting() == course.size - all.answers.size
    }

    if stage.is_taken {
      collect(edit all, plan.take_settled())
      for item in 0..course.size {
        expect is_settled(course, 0, item) == (item < all.answers.size)
      }
    }
  }

  collect(edit all, plan.finish())
  (items, profile) = (course.map(stage => stage.item()), whole(course))
  expect all == Batch { ..due(items, profile, items.size), phases: profile.phases }
}

type ChangedCourse = List<(Stage, List<Change>)> where it.size <= 12

test "a plan goes on as if each item had come with its lowered ceiling" (stages: ChangedCourse) {
  expect_whole_as_lowered(stages)
}

fn draw_changed_course(seed: u32, size: Int) -> List<(Stage, List<Change>)> {
  var rng = random.new(Int(seed) + 1)
  draw_course(seed, size).map(stage => {
    (stage, List.filled_by(rng.below(3), _ => Change { back: rng.below(4), ceiling: rng.below(6) }))
  })
}

test "a plan goes on as if each item had come with its lowered ceiling, where many items wait" (
  seed: u32,
) {
  expect_whole_as_lowered(draw_changed_course(seed, 16))
}

// These break the promise.
fn uneven_rise(gap: Gap, before: Int) -> Int { before + gap.rise[before] }
fn uneven_fall(gap: Gap, after: Int) -> Int { after + 2 * gap.fall[after] }

test "with a broken promise, a call may fail, but no step that's handed out breaks a limit" (
  seed: u32,
) {
  course = draw_course(seed, 30)
  var plan = lookahead.start_plan_by(0, uneven_rise, uneven_fall), values = List<Int>()
  for at, stage in course {
    plan.add(Item { ceiling: stage.ceiling }, stage.gap)
    if not stage.is_taken { continue }

    batch = (if at == 29 { plan.finish() } else { plan.take_settled() }) catch problem {
      expect problem == :broken_promise(values.size - 1)
      Batch<Int> {}
    }

    for answer in batch.answers {
      :settled(settled) = answer else panic("no item has a floor")
      expect settled.item == values.size
      values.push(settled.value)
    }

    expect plan.waiting() == at + 1 - values.size
  }

  for at, value in values {
    expect value <= course[at].ceiling
    if at > 0 {
      expect value <= uneven_rise(course[at].gap, values[at - 1])
      expect values[at - 1] <= uneven_fall(course[at].gap, value)
    }
  }
}

test "with a broken promise, what's handed out keeps to its limits and its new ceilings" (
  seed: u32,
) {
  stages = draw_changed_course(seed, 30)
  var plan = lookahead.start_plan_by(0, uneven_rise, uneven_fall)
  var ceilings = List<Int>(), all = Batch<Int> {}
  for at, (stage, changes) in stages {
    plan.add(Item { ceiling: stage.ceiling }, stage.gap)
    ceilings.push(stage.ceiling)
    for change in changes {
      item = at - change.back
      plan.lower_ceiling(item, change.ceiling) catch problem {
        expect item < all.answers.size or problem == :too_late(item)
        continue
      }

      ceilings[item] = min(ceilings[item], change.ceiling)
    }

    batch = (if at == 29 { plan.finish() } else { plan.take_settled() }) catch problem {
      expect problem == :broken_promise(all.answers.size - 1)
      continue
    }

    collect(edit all, batch)
  }

  var before = 0
  for at, answer in all.answers {
    :settled(Settled { value, .. }) = answer else panic("no item has a floor")
    expect value <= ceilings[at]
    gap = stages[at].0.gap
    if at > 0 {
      expect value <= uneven_rise(gap, before) and before <= uneven_fall(gap, value)
    }

    before = value
  }
}

// A gap that knows which values its limits may be asked about.
data Fenced { gap: Gap, lowest: Int, before: Int, after: Int }

fn fenced_rise(fenced: Fenced, before: Int) -> Int {
  if not (fenced.lowest <= before <= fenced.before) { panic("rise_to was given {before}") }
  rise_to(fenced.gap, before)
}

fn fenced_fall(fenced: Fenced, after: Int) -> Int {
  if not (fenced.lowest <= after <= fenced.after) { panic("fall_from was given {after}") }
  fall_from(fenced.gap, after)
}

test "a limit is only asked about values from the lowest up to the item's ceiling" (
  course: Course,
) {
  lowest: Int = course.map(stage => stage.ceiling).min() else 0
  var plan = lookahead.start_plan_by(lowest, fenced_rise, fenced_fall), count = 0
  for at, stage in course {
    before = course[max(at - 1, 0)].ceiling
    plan.add(stage.item(), Fenced { gap: stage.gap, lowest, before, after: stage.ceiling })
    if stage.is_taken { count += plan.take_settled().answers.size }
  }

  expect count + plan.finish().answers.size == course.size
}

test "a new ceiling only asks a limit about values from the lowest up to the item's ceiling" (
  seed: u32,
) {
  stages = draw_changed_course(seed, 30)
  var plan = lookahead.start_plan_by(0, fenced_rise, fenced_fall), count = 0
  for at, (stage, changes) in stages {
    before = stages[max(at - 1, 0)].0.ceiling
    plan.add(stage.item(), Fenced { gap: stage.gap, lowest: 0, before, after: stage.ceiling })
    for change in changes {
      item = at - change.back
      if item >= count {
        plan.lower_ceiling(item, change.ceiling) catch :too_late(_) {}
      }
    }

    if stage.is_taken { count += plan.take_settled().answers.size }
  }

  expect count + plan.finish().answers.size == stages.size
}

// Takes after every `period` items. Each item's gap is the one before it.
fn expect_profile<V: Ordered + Plain, G: Plain>(
  edit plan: Plan<V, G>,
  items: [Item<V>],
  gaps: [G],
  period: Int,
  profile: Profile<V>,
) {
  var all = Batch<V> {}
  for at, item in items {
    plan.add(item, gaps[at])
    if at % period == 0 { collect(edit all, plan.take_settled()) }
  }

  collect(edit all, plan.finish())
  expect all == Batch { ..due(items, profile, items.size), phases: profile.phases }
}

type Limit = Int where it >= 0

test "Ints of any size match the whole list" (stages: List<(Int, Limit, Limit)>) {
  items = stages.map(stage => Item { ceiling: stage.0 })
  gaps = stages.map(stage => Amounts<Int> { rise: stage.1, fall: stage.2 })
  profile = lookahead.highest(items, gap => gaps[gap + 1].rise, gap => gaps[gap + 1].fall)
  for lowest in [Int.min_value(), items.map(item => item.ceiling).min() else 0] {
    var plan = lookahead.start_plan(lowest)
    expect_profile(edit plan, items, gaps, 1, profile)
  }
}

type Amount = F64 where it >= 0.0
type Ceiling = F64 where not it.is_nan()

test "floats of any size match the whole list" (stages: List<(Ceiling, Amount, Amount)>) {
  items = stages.map(stage => Item<F64> { ceiling: stage.0 })
  gaps = stages.map(stage => Amounts<F64> { rise: stage.1, fall: stage.2 })
  profile = lookahead.highest(items, gap => gaps[gap + 1].rise, gap => gaps[gap + 1].fall)
  for lowest in [-F64.infinity(), items.map(item => item.ceiling).min() else 0.0] {
    var plan = lookahead.start_plan(lowest)
    expect_profile(edit plan, items, gaps, 1, profile)
  }
}

test "floats of any size that are lowered from no ceiling match the whole list" (
  stages: List<(Ceiling, Amount, Amount)>,
) {
  items = stages.map(stage => Item<F64> { ceiling: stage.0 })
  gaps = stages.map(stage => Amounts<F64> { rise: stage.1, fall: stage.2 })
  profile = lookahead.highest(items, gap => gaps[gap + 1].rise, gap => gaps[gap + 1].fall)
  var plan = lookahead.start_plan(-F64.infinity())
  for gap in gaps { plan.add(Item { ceiling: F64.infinity() }, gap) }
  for at, item in reverse items { plan.lower_ceiling(at, item.ceiling) }
  expect plan.finish() == Batch { ..due(items, profile, items.size), phases: profile.phases }
}

test "a sound that arrives in blocks has the levels of the whole sound" (seed: u32) {
  var rng = random.new(seed)
  items = List.filled_by(2000, _ => {
    Item<F32> { ceiling: if rng.below(100) == 0 { F32(-12.0 * rng.float()) } else { 0.0 } }
  })

  gaps = List.filled(items.size, Amounts<F32> { rise: 0.03, fall: 0.1 })
  var plan = lookahead.start_plan(F32(-12.0))
  expect_profile(edit plan, items, gaps, 256, lookahead.highest(items, _ => 0.03, _ => 0.1))
}

fn times(factor: Int, wait: Duration) -> Duration { wait * factor }

test "anything that has an order can be a plan's value" {
  items = [1s, 1m, 1m, 3s, 1m].map(ceiling => Item { ceiling })
  profile = lookahead.highest_by(items, (_, wait) => wait * 3, (_, wait) => wait * 3)
  var plan = lookahead.start_plan_by(1s, times, times)
  expect_profile(edit plan, items, [3; 5], 1, profile)
}
