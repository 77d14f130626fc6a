// Compares the package with a search through every profile there is. The search is written from
// SPEC.md's words, and knows nothing of sweeps. There are only four values, so ties are common.
import lookahead { Conflict, Item }

type Value = Int where 0 <= it <= 3

// How far the value may move across a gap, for each value at the gap's lower end.
type Amounts = [Value; 4]

// An item, and the gap that follows it.
data Stage { ceiling: Value, floor: Value?, rise: Amounts, fall: Amounts }
type Course = List<Stage> where it.size <= 5

fn uneven_reach(amounts: Amounts, value: Int) -> Int { value + amounts[value] }

// A higher value reaches at least as far as any lower one.
fn reach(amounts: Amounts, value: Int) -> Int {
  var most = value
  for lower in 0..=value { most = max(most, uneven_reach(amounts, lower)) }
  most
}

fn obeys(course: [Stage], values: [Int], reach_of: fn(Amounts, Int) -> Int) -> Bool {
  for at, stage in course {
    if values[at] > stage.ceiling { return false }
    if values.get(at + 1) is some(next) {
      if next > reach_of(stage.rise, values[at]) { return false }
      if values[at] > reach_of(stage.fall, next) { return false }
    }
  }

  true
}

fn valid_profiles(course: [Stage]) -> List<List<Int>> {
  List
    .filled_by(4.pow(course.size), code => List.filled_by(course.size, at => code / 4.pow(at) % 4))
    .filter(values => obeys(course, values, reach))
}

// The most that each item has in any valid profile.
fn best_values(course: [Stage]) -> List<Int> {
  profiles = valid_profiles(course)
  List.filled_by(course.size, at => {
    profiles.map(values => values[at]).max() else panic("a profile of zeros is always valid")
  })
}

fn without_floors(course: [Stage]) -> List<Item<Int>> {
  course.map(stage => Item<Int> { ceiling: stage.ceiling })
}

fn solve(course: [Stage], items: [Item<Int>]) -> lookahead.Profile<Int> {
  lookahead.highest_by(
    items,
    (gap, before) => reach(course[gap].rise, before),
    (gap, after) => reach(course[gap].fall, after),
  )
}

test "the profile is valid, and no valid one is higher at any item" (course: Course) {
  values = solve(course, without_floors(course)).values
  expect obeys(course, values, reach)
  expect values == best_values(course)
}

test "the profile is valid even if a higher value reaches less far" (course: Course) {
  profile = lookahead.highest_by(
    without_floors(course),
    (gap, before) => uneven_reach(course[gap].rise, before),
    (gap, after) => uneven_reach(course[gap].fall, after),
  )

  expect obeys(course, profile.values, uneven_reach)
}

test "the promise needn't be kept above the values that the profile ends up with" (course: Course) {
  best = best_values(course)
  profile = lookahead.highest_by(
    without_floors(course),
    (gap, before) => if before > best[gap] { before } else { reach(course[gap].rise, before) },
    (gap, after) => if after > best[gap + 1] { after } else { reach(course[gap].fall, after) },
  )

  expect profile.values == best
}

// The most that an item could have, if only the ceiling of one item counted.
fn best_under_one(course: [Stage], at: Int, ceiling_at: Int) -> Int {
  var lifted = copy course
  for index, edit stage in lifted {
    if index != ceiling_at { stage.ceiling = 3 }
  }

  best_values(lifted)[at]
}

test "a cause's ceiling alone would hold the value just as low" (course: Course) {
  profile = solve(course, without_floors(course))
  expect profile.causes.size == course.size
  for at, cause in profile.causes {
    expect profile.values[cause] == course[cause].ceiling
    expect best_under_one(course, at, cause) == profile.values[at]
  }
}

test "a floor is reported exactly when no valid profile meets it" (course: Course) {
  items = course.map(stage => Item<Int> { ceiling: stage.ceiling, floor: stage.floor.map(Int) })
  profiles = valid_profiles(course)
  best = best_values(course)
  unfloored = solve(course, without_floors(course))

  var expected = List<Conflict<Int>>()
  for item, stage in course {
    if stage.floor is some(floor) and profiles.all(values => values[item] < floor) {
      cause = unfloored.causes[item]
      ceiling = course[cause].ceiling
      expected.push(Conflict<Int> { item, floor, highest: best[item], cause, ceiling })
    }
  }

  if expected.is_empty() {
    expect solve(course, items).values == best
  } else {
    expect solve(course, items) fails :unmet_floors(found) and found == expected
  }
}

// The most that an item could have, if the list ended there and the value could fall freely.
fn best_on_arrival(course: [Stage], at: Int) -> Int {
  best_values(course[..at + 1].map(stage => Stage { ..stage, fall: [3; 4] }))[at]
}

test "a cause is the nearest item that's at its ceiling, and one before wins a tie" (
  course: Course,
) {
  best = best_values(course)
  touching = List.filled_by(course.size, at => at).filter(at => best[at] == course[at].ceiling)
  for at, cause in solve(course, without_floors(course)).causes {
    expect cause
      == if best_on_arrival(course, at) == best[at] {
        touching.last_where(source => source <= at)
      } else {
        touching.first_where(source => source > at)
      }
  }
}

// A limit that can only be asked about one value.
fn reach_from_only(allowed: Int, amounts: Amounts, value: Int) -> Int {
  if value != allowed { panic("asked about {value}, and not {allowed}") }
  reach(amounts, value)
}

test "a limit is only asked about the one value that reaches its gap" (course: Course) {
  best = best_values(course)
  arrivals = List.filled_by(course.size, at => best_on_arrival(course, at))
  profile = lookahead.highest_by(
    without_floors(course),
    (gap, before) => reach_from_only(arrivals[gap], course[gap].rise, before),
    (gap, after) => reach_from_only(best[gap + 1], course[gap].fall, after),
  )

  expect profile.values == best
}

test "a limit that's bad at just the value that reaches its gap is refused" (course: Course) {
  best = best_values(course)
  for bad in 0..course.size - 1 {
    arrival = best_on_arrival(course, bad)
    expect lookahead.highest_by(
      without_floors(course),
      (gap, v) => if gap == bad and v == arrival { v - 1 } else { reach(course[gap].rise, v) },
      (gap, v) => reach(course[gap].fall, v),
    ) fails :bad_rise(gap) and gap == bad

    expect lookahead.highest_by(
      without_floors(course),
      (gap, v) => reach(course[gap].rise, v),
      (gap, v) => if gap == bad and v == best[gap + 1] {
        v - 1
      } else {
        reach(course[gap].fall, v)
      },
    ) fails :bad_fall(gap) and gap == bad
  }
}

// What the README says of a gap: which way it goes, and the cause of a rise or a fall across it.
fn step_across(profile: lookahead.Profile<Int>, gap: Int) -> (lookahead.Direction, Size?) {
  match (profile.values[gap + 1] - profile.values[gap]).sign() {
    1 => (:rising, profile.causes[gap])
    0 => (:holding, none)
    else => (:falling, profile.causes[gap + 1])
  }
}

test "the phases are the longest runs of gaps that are alike" (course: Course) {
  profile = solve(course, without_floors(course))
  gaps = List.filled_by(max(course.size - 1, 0), gap => gap)

  var expected = List<lookahead.Phase>()
  for run in gaps.chunks_by(gap => step_across(profile, gap)) {
    (first, last) = (run[0], run[run.size - 1] + 1)
    (direction, moved_by) = step_across(profile, first)
    at_ceiling = (run + [last]).first_where(at => profile.values[at] == course[at].ceiling)
    cause = moved_by else at_ceiling else profile.causes[first]
    expected.push(lookahead.Phase { direction, first, last, cause })
  }

  expect profile.phases == expected
}
