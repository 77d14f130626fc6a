// Compares a running plan with the call that's given the whole list, after every take. An item
// is settled if no later one could change its value or its cause, so that's decided by trying each
// item that could come next.
import lookahead { Amounts, Answer, Batch, Conflict, Item, Plan, Profile, Settled }
import random
import ./courses { Change, Course, Gap, Move, Stage, Value, collect, draw_course, without_changes }

// A higher value reaches at least as far as any lower one.
fn reach(moves: [Move; 6], value: Int) -> Int {
  var most = value
  for lower in 0..=value { most = max(most, lower + moves[lower]) }
  most
}

fn rise_to(gap: Gap, before: Int) -> Int { reach(gap.rise, before) }
fn fall_from(gap: Gap, after: Int) -> Int { reach(gap.fall, after) }

fn whole(course: [Stage]) -> Profile<Int> {
  lookahead.highest_by(
    course.map(stage => Item<Int> { ceiling: stage.ceiling }),
    (gap, before) => rise_to(course[gap + 1].gap, before),
    (gap, after) => fall_from(course[gap + 1].gap, after),
  )
}

// What has to have been handed out, once the first `count` items have. The profile has no floors.
fn due<V: Ordered + Plain>(items: [Item<V>], profile: Profile<V>, count: Int) -> Batch<V> {
  answers = List.filled_by(count, item => {
    (value, cause) = (profile.values[item], profile.causes[item])
    if items[item].floor is some(floor) and value < floor {
      ceiling = items[cause].ceiling
      Answer<V>.conflict(Conflict { item, floor, highest: value, cause, ceiling })
    } else {
      Answer<V>.settled(Settled { item, value, cause })
    }
  })

  Batch { answers, phases: profile.phases.filter(phase => phase.last + 1 < count) }
}

// Whether these are the course's first answers, and the phases that come with them.
fn is_due(course: [Stage], all: Batch<Int>) -> Bool {
  all == due(course.map(stage => stage.item()), whole(course), all.answers.size)
}

// Whether no next item, after a gap that allows any of these falls, would change this one.
fn is_settled(course: [Stage], lowest: Value, at: Int) -> Bool {
  now = whole(course)
  for ceiling in lowest..=5 {
    for fall in 0..=2 {
      gap = Gap { rise: [3; 6], fall: [fall; 6] }
      later = whole(course + [Stage { ceiling, floor: none, gap, changes: [], is_taken: false }])
      if later.values[at] != now.values[at] or later.causes[at] != now.causes[at] { return false }
    }
  }

  true
}

// Makes the change to the plan and to the course, unless it would alter what has been handed out.
fn expect_change(
  edit plan: Plan<Int, Gap>,
  edit course: List<Stage>,
  all: Batch<Int>,
  change: Change,
) {
  item = course.size - 1 - change.back
  if item < 0 {
    expect plan.lower_ceiling(item, change.ceiling) fails :not_added(at) and at == item
  } else if item < all.answers.size {
    expect plan.lower_ceiling(item, change.ceiling) fails :handed_out(at) and at == item
  } else {
    var lowered = copy course
    lowered[item].ceiling = min(course[item].ceiling, change.ceiling)
    if is_due(lowered, all) {
      plan.lower_ceiling(item, change.ceiling)
      course = lowered
    } else {
      expect plan.lower_ceiling(item, change.ceiling) fails :too_late(at) and at == item
      expect change.back > 0  // It's never too late for the last item added.
    }
  }
}

fn expect_whole(stages: [Stage], lowest: Value) {
  var plan = lookahead.start_plan_by(Int(lowest), rise_to, fall_from), all = Batch<Int> {}
  var course = List<Stage>()  // What has been added, with its ceilings as lowered.
  for stage in stages {
    plan.add(stage.item(), stage.gap)
    course.push(stage)
    for change in stage.changes {
      expect_change(edit plan, edit course, all, change)
      expect plan.waiting() == course.size - all.answers.size
    }

    if stage.is_taken {
      collect(edit all, plan.take_settled())
      expect is_due(course, all)
      for item in 0..course.size {
        expect is_settled(course, lowest, item) == (item < all.answers.size)
      }

      expect plan.take_settled() == Batch {}
    }

    expect plan.waiting() == course.size - all.answers.size
  }

  collect(edit all, plan.finish())
  (items, profile) = (course.map(stage => stage.item()), whole(course))
  expect all == Batch { ..due(items, profile, items.size), phases: profile.phases }
}

fn lowest_of(course: [Stage]) -> Value { course.map(stage => stage.ceiling).min() else 5 }

test "a take hands out just what's settled, and it's what the whole list gives" (course: Course) {
  expect_whole(without_changes(course), 0)
  expect_whole(without_changes(course), lowest_of(course))
}

test "a take hands out just what's settled on longer lists, where phases run on" (seed: u32) {
  expect_whole(without_changes(draw_course(seed, 16)), 0)
}

test "a plan goes on as if each item had come with its lowered ceiling" (course: Course) {
  expect_whole(course, 0)
}

test "a plan goes on as if each item had come with its lowered ceiling, where many items wait" (
  seed: u32,
) {
  expect_whole(draw_course(seed, 16), 0)
}

// A gap that knows which values its limits may be asked about.
data Fenced { gap: Gap, lowest: Int, before: Int, after: Int }

fn fenced_rise(fenced: Fenced, before: Int) -> Int {
  if not (fenced.lowest <= before <= fenced.before) { panic("rise_to was given {before}") }
  rise_to(fenced.gap, before)
}

fn fenced_fall(fenced: Fenced, after: Int) -> Int {
  if not (fenced.lowest <= after <= fenced.after) { panic("fall_from was given {after}") }
  fall_from(fenced.gap, after)
}

fn expect_fenced(course: [Stage], lowest: Int) {
  var plan = lookahead.start_plan_by(lowest, fenced_rise, fenced_fall), count = 0
  for at, stage in course {
    before = course[max(at - 1, 0)].ceiling
    plan.add(stage.item(), Fenced { gap: stage.gap, lowest, before, after: stage.ceiling })
    for change in stage.changes {
      item = at - change.back
      if item >= count {
        plan.lower_ceiling(item, change.ceiling) catch :too_late(_) {}
      }
    }

    if stage.is_taken { count += plan.take_settled().answers.size }
  }

  expect count + plan.finish().answers.size == course.size
}

test "a limit is only asked about values from the lowest up to the item's ceiling" (
  course: Course,
) {
  expect_fenced(without_changes(course), lowest_of(course))
}

test "a new ceiling only asks a limit about values from the lowest up to the item's ceiling" (
  seed: u32,
) {
  expect_fenced(draw_course(seed, 30), 0)
}

// Takes after every `period` items. Each item's gap is the one before it.
fn expect_profile<V: Ordered + Plain, G: Plain>(
  edit plan: Plan<V, G>,
  items: [Item<V>],
  gaps: [G],
  period: Int,
  profile: Profile<V>,
) {
  var all = Batch<V> {}
  for at, item in items {
    plan.add(item, gaps[at])
    if at % period == 0 { collect(edit all, plan.take_settled()) }
  }

  collect(edit all, plan.finish())
  expect all == Batch { ..due(items, profile, items.size), phases: profile.phases }
}

type Limit = Int where it >= 0

test "Ints of any size match the whole list" (stages: List<(Int, Limit, Limit)>) {
  items = stages.map(stage => Item { ceiling: stage.0 })
  gaps = stages.map(stage => Amounts<Int> { rise: stage.1, fall: stage.2 })
  profile = lookahead.highest(items, gap => gaps[gap + 1].rise, gap => gaps[gap + 1].fall)
  for lowest in [Int.min_value(), items.map(item => item.ceiling).min() else 0] {
    var plan = lookahead.start_plan(lowest)
    expect_profile(edit plan, items, gaps, 1, profile)
  }
}

type Amount = F64 where it >= 0.0
type Ceiling = F64 where not it.is_nan()

test "floats of any size match the whole list" (stages: List<(Ceiling, Amount, Amount)>) {
  items = stages.map(stage => Item<F64> { ceiling: stage.0 })
  gaps = stages.map(stage => Amounts<F64> { rise: stage.1, fall: stage.2 })
  profile = lookahead.highest(items, gap => gaps[gap + 1].rise, gap => gaps[gap + 1].fall)
  for lowest in [-F64.infinity(), items.map(item => item.ceiling).min() else 0.0] {
    var plan = lookahead.start_plan(lowest)
    expect_profile(edit plan, items, gaps, 1, profile)
  }
}

test "floats of any size that are lowered from no ceiling match the whole list" (
  stages: List<(Ceiling, Amount, Amount)>,
) {
  items = stages.map(stage => Item<F64> { ceiling: stage.0 })
  gaps = stages.map(stage => Amounts<F64> { rise: stage.1, fall: stage.2 })
  profile = lookahead.highest(items, gap => gaps[gap + 1].rise, gap => gaps[gap + 1].fall)
  var plan = lookahead.start_plan(-F64.infinity())
  for gap in gaps { plan.add(Item { ceiling: F64.infinity() }, gap) }
  for at, item in reverse items { plan.lower_ceiling(at, item.ceiling) }
  expect plan.finish() == Batch { ..due(items, profile, items.size), phases: profile.phases }
}

test "a sound that arrives in blocks has the levels of the whole sound" (seed: u32) {
  var rng = random.new(seed)
  items = List.filled_by(2000, _ => {
    Item<F32> { ceiling: if rng.below(100) == 0 { F32(-12.0 * rng.float()) } else { 0.0 } }
  })

  gaps = List.filled(items.size, Amounts<F32> { rise: 0.03, fall: 0.1 })
  var plan = lookahead.start_plan(F32(-12.0))
  expect_profile(edit plan, items, gaps, 256, lookahead.highest(items, _ => 0.03, _ => 0.1))
}

fn times(factor: Int, wait: Duration) -> Duration { wait * factor }

test "anything that has an order can be a plan's value" {
  items = [1s, 1m, 1m, 3s, 1m].map(ceiling => Item { ceiling })
  profile = lookahead.highest_by(items, (_, wait) => wait * 3, (_, wait) => wait * 3)
  var plan = lookahead.start_plan_by(1s, times, times)
  expect_profile(edit plan, items, [3; 5], 1, profile)
}
