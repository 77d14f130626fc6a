// With fixed amounts there's a formula for each value: the least, over all items, of that item's
// ceiling plus the amounts on the way from it. It checks longer lists than a search can.
import lookahead { Item }
import random

type Limit = Int where it >= 0
data Stage { ceiling: Int, rise: Limit, fall: Limit }

// The largest Int is no limit, so it counts for more than any two Ints differ by.
fn room(limit: Limit) -> i128 {
  if limit == Int.max_value() { 4 * i128(limit) } else { limit }
}

fn bound_from(course: [Stage], source: Int, at: Int) -> i128 {
  var bound = i128(course[source].ceiling)
  for gap in source..at { bound += room(course[gap].rise) }
  for gap in at..source { bound += room(course[gap].fall) }
  bound
}

fn expect_formula(course: [Stage]) {
  items = course.map(stage => Item { ceiling: stage.ceiling })
  profile = lookahead.highest(items, gap => course[gap].rise, gap => course[gap].fall)
  expect profile.values.size == course.size

  for at, value in profile.values {
    var tightest = List<Int>()
    for source in 0..course.size {
      bound = bound_from(course, source, at)
      expect i128(value) <= bound
      if i128(value) == bound { tightest.push(source) }
    }

    expect profile.causes[at] == (tightest.last_where(source => source <= at) else tightest[0])
  }
}

test "each Int's value and cause matches the formula" (course: List<Stage>) {
  expect_formula(course)
}

test "Ints match the formula on long lists, where a few low ceilings reach far" (seed: u32) {
  var rng = random.new(seed), course = List<Stage>()
  for _ in 0..60 {
    ceiling = if rng.below(10) == 0 { rng.below(20) } else { 20 + rng.below(3) }
    course.push(Stage { ceiling, rise: rng.below(4), fall: rng.below(3) })
  }

  expect_formula(course)
}

test "Ints match the formula at the ends of their range" {
  (least, most) = (Int.min_value(), Int.max_value())
  limit = each(0, 1, most - 1, most)
  ceilings = [each(least, -1, 0, most), each(least, -1, 0, most), each(least, -1, 0, most)]
  expect_formula(ceilings.map(ceiling => Stage { ceiling, rise: limit, fall: limit }))
}

type Amount = F64 where it >= 0.0
type Ceiling = F64 where not it.is_nan()

test "floats of any size are accepted, and obey the limits" (
  ceilings: List<Ceiling>,
  rise: Amount,
  fall: Amount,
) {
  items = ceilings.map(ceiling => Item<F64> { ceiling })
  values = lookahead.highest(items, _ => rise, _ => fall).values
  for at, value in values {
    expect value <= ceilings[at]
    if values.get(at + 1) is some(next) {
      expect not (next > value + rise) and not (value > next + fall)
    }
  }
}
