// The formula of amounts.tests, for both widths of float. It adds the amounts one gap at a time
// with the language's own `+`, so it rounds as README.md says and the comparison is exact.
import lookahead { Item, Profile }
import random

data Stage<V> { ceiling: V, rise: V, fall: V }

// The only sum that isn't a number is minus infinity plus infinity, and that amount is no limit.
fn raised<V: Number>(value: V, amount: V) -> V {
  sum = value + amount
  if sum == sum { sum } else { amount }
}

fn bound_from<V: Number>(course: [Stage<V>], source: Int, at: Int) -> V {
  var bound = course[source].ceiling
  for gap in source..at { bound = raised(bound, course[gap].rise) }
  for gap in reverse at..source { bound = raised(bound, course[gap].fall) }
  bound
}

fn expect_formula<V: Number>(course: [Stage<V>], profile: Profile<V>) {
  expect profile.values.size == course.size
  touching =
    List.filled_by(course.size, at => at).filter(at => profile.values[at] == course[at].ceiling)

  for at, value in profile.values {
    bounds = List.filled_by(course.size, source => bound_from(course, source, at))
    expect bounds.all(bound => value <= bound)
    expect bounds[profile.causes[at]] == value
    expect profile.causes[at]
      == if bounds[..at + 1].has(value) {
        touching.last_where(source => source <= at)
      } else {
        touching.first_where(source => source > at)
      }
  }
}

fn items_of<V: Number>(course: [Stage<V>]) -> List<Item<V>> {
  course.map(stage => Item { ceiling: stage.ceiling })
}

fn expect_wide(course: [Stage<F64>]) {
  profile = lookahead.highest(items_of(course), gap => course[gap].rise, gap => course[gap].fall)
  expect_formula(course, profile)
}

// Rounds each number to an F32 first.
fn expect_narrow(wide: [Stage<F64>]) {
  course = wide.map(stage => {
    Stage { ceiling: F32(stage.ceiling), rise: F32(stage.rise), fall: F32(stage.fall) }
  })

  profile = lookahead.highest(items_of(course), gap => course[gap].rise, gap => course[gap].fall)
  expect_formula(course, profile)
}

test "an F32 level in decibels moves by its amounts while it's negative" {
  ceilings: List<F32> = [0.0, 0.0, 0.0, -12.0, 0.0, 0.0, 0.0]
  profile = lookahead.highest(ceilings.map(ceiling => Item { ceiling }), _ => 1.5, _ => 5.0)
  expect profile.values == [0.0, -2.0, -7.0, -12.0, -10.5, -9.0, -7.5]
}

// How far an F32 level climbs from -96 dB in a thousand steps.
fn climb(amount: F32) -> F32 {
  items = List.filled_by(1001, at => Item<F32> { ceiling: if at == 0 { -96.0 } else { 0.0 } })
  lookahead.highest(items, _ => amount, _ => amount).values[1000] + 96.0
}

test "a tiny amount is rounded to a whole step between floats, or to none" {
  spacing: F32 = 1.0 / 131_072.0  // About 0.0000076.
  expect climb(0.000004) == 1000.0 * spacing
  expect climb(0.000003) == 0.0
}

type Amount = F64 where it >= 0.0
type Ceiling = F64 where not it.is_nan()

test "floats of any size match the formula" (stages: List<(Ceiling, Amount, Amount)>) {
  course = stages.map(((ceiling, rise, fall)) => Stage<F64> { ceiling, rise, fall })
  expect_wide(course)
  expect_narrow(course)
}

// Tenths aren't exact in binary, so most of these sums round.
test "levels on both sides of zero match the formula on long lists" (seed: u32) {
  var rng = random.new(seed), course = List<Stage<F64>>()
  for _ in 0..40 {
    tenths = if rng.below(8) == 0 { -rng.below(30) } else { rng.below(10) }
    course.push(Stage {
      ceiling: F64(tenths) / 10.0,
      rise: F64(rng.below(4)) / 10.0,
      fall: F64(rng.below(4)) / 10.0,
    })
  }

  expect_wide(course)
  expect_narrow(course)
}
