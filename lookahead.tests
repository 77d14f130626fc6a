fn under<V: Plain>(ceilings: [V]) -> List<Item<V>> { ceilings.map(ceiling => Item { ceiling }) }

// The profile under the same two limits at every gap.
fn even(ceilings: [Int], rise: Int, fall: Int) -> Profile<Int> {
  highest(under(ceilings), _ => rise, _ => fall)
}

test "the value falls ahead of a low ceiling, and rises after it" {
  expect even([9, 9, 9, 9, 1, 9, 9, 9], 3, 2).values == [9, 7, 5, 3, 1, 4, 7, 9]
}

test "a distant ceiling can matter more than a near one" {
  expect even([9, 9, 4, 9, 0], 1, 1).values == [4, 3, 2, 1, 0]
}

test "each value names the item whose ceiling holds it down" {
  expect even([9, 9, 9, 9, 1, 9, 9, 9], 3, 2).causes == [0, 4, 4, 4, 4, 4, 4, 7]
  expect even([9, 9, 4, 9, 0], 1, 1).causes == [4, 4, 4, 4, 4]
}

test "a tie goes to the item itself, then the nearest before it, then the nearest after it" {
  expect even([0, 1, 0], 1, 1).causes == [0, 1, 2]
  expect even([0, 1, 9, 1, 0], 1, 1).causes == [0, 1, 1, 3, 4]
  expect even([9, 1, 0], 1, 1).causes == [1, 1, 2]
}

test "a tie passes over an item that's under its ceiling, though that would reach no farther" {
  // Item 1 is held to just under 0.8, and adding 0.2 to either of those gives exactly 1.
  expect 0.7 + 0.1 < 0.8 and 0.7 + 0.1 + 0.2 == 1.0 and 0.8 + 0.2 == 1.0

  falling = highest(under([1.2, 0.8, 0.7]), _ => 0.0, gap => [0.2, 0.1][gap])
  expect falling.values[0] == 1.0 and falling.causes == [2, 2, 2]

  rising = highest(under([0.7, 0.8, 1.2]), gap => [0.1, 0.2][gap], _ => 0.0)
  expect rising.values[2] == 1.0 and rising.causes == [0, 0, 0]

  // Without rounding, that takes a limit that's flat. Here 5 is the most that falls to 1 or to 2.
  flat =
    highest_by(under([9, 2, 0]), (_, v) => v, (gap, v) => if gap == 0 { max(v, 5) } else { v + 1 })
  expect flat.values == [5, 1, 0] and flat.causes == [2, 2, 2]
}

test "a list with no gaps needs no limits" {
  expect even([], -1, -1).values == []
  expect even([7], -1, -1).values == [7]
}

test "a limit of zero carries a ceiling all the way" {
  expect even([5, 3, 8, 4], 0, 9).values == [5, 3, 3, 3]
  expect even([5, 3, 8, 4], 9, 0).values == [3, 3, 4, 4]
}

test "a limit can depend on the gap and on the value" {
  // Speeds at a constant acceleration: the square changes by a fixed amount.
  squares = [9.0, 16.0, 144.0, 25.0]
  profile = highest_by(
    under([0.0, 99.0, 99.0, 99.0, 0.0]),
    (gap, speed) => (speed * speed + squares[gap]).sqrt(),
    (gap, speed) => (speed * speed + squares[gap]).sqrt(),
  )

  expect profile.values == [0.0, 3.0, 5.0, 5.0, 0.0]
}

test "anything that has an order can be a value" {
  profile = highest_by(under([1s, 1m, 1m, 3s]), (_, wait) => wait * 4, (_, wait) => wait * 2)
  expect profile.values == [1s, 4s, 6s, 3s]
}

type Usd = Decimal(2)

test "a Decimal's steps are exact" {
  ceilings: List<Usd> = [9.00, 9.00, 0.70, 9.00]
  profile = highest_by(under(ceilings), (_, price) => price + 0.20, (_, price) => price + 0.10)
  expect profile.values == [0.90, 0.80, 0.70, 0.90] and profile.causes == [2, 2, 2, 2]
}

fn by_ones(items: [Item<Int>]) -> Profile<Int> { highest(items, _ => 1, _ => 1) }

test "a floor that's only just met changes nothing" {
  items = [Item { ceiling: 9, floor: 3 }, Item { ceiling: 9 }, Item { ceiling: 1, floor: 1 }]
  expect by_ones(items).values == [3, 2, 1]
}

test "each floor that can't be met is named, with the ceiling responsible" {
  items = [
    Item { ceiling: 9, floor: 4 },
    Item { ceiling: 9, floor: 2 },
    Item { ceiling: 1 },
    Item { ceiling: 9, floor: 8 },
  ]

  expect by_ones(items) fails :unmet_floors([
    Conflict { item: 0, floor: 4, highest: 3, cause: 2, ceiling: 1 },
    Conflict { item: 3, floor: 8, highest: 2, cause: 2, ceiling: 1 },
  ])
}

test "a floor can conflict with its own item's ceiling" {
  expect by_ones([Item { ceiling: 1, floor: 2 }]) fails :unmet_floors([
    Conflict { item: 0, floor: 2, highest: 1, cause: 0, ceiling: 1 },
  ])
}

test "every unmet floor of a long list is reported once, in order" {
  size = 100_000
  items =
    List.filled_by(size, at => Item { ceiling: if at == 0 { 0 } else { size }, floor: at + 1 })
  expected = List.filled_by(size, at => {
    Conflict { item: at, floor: at + 1, highest: at, cause: 0, ceiling: 0 }
  })

  expect by_ones(items) fails :unmet_floors(found) and found == expected
}

test "unmet floors are reported in one line" {
  conflict = Conflict { item: 0, floor: 4, highest: 3, cause: 2, ceiling: 1 }
  line = "item 0 has a floor of 4, but the ceiling of 1 at item 2 holds it to 3"
  expect "{Problem<Int>.unmet_floors([conflict])}" == line
  expect "{Problem<Int>.unmet_floors([conflict, Conflict { ..conflict, item: 1 }])}"
    == "2 floors can't be met. The first: {line}"
}

test "a limit that would force the value to move is refused" {
  expect even([5, 5], -1, 0) fails :bad_rise(0)
  expect even([5, 5], 0, -1) fails :bad_fall(0)
  expect highest_by(under([5, 5]), (_, v) => v - 1, (_, v) => v) fails :bad_rise(0)
  expect highest_by(under([5, 5]), (_, v) => v, (_, v) => v - 1) fails :bad_fall(0)
}

test "a limit on rising is tried before later ceilings have pulled the value down" {
  // This motor tops out at 5, and its limit would pull anything faster down to that.
  expect highest_by(under([0, 9, 9]), (_, v) => min(v + 3, 5), (_, v) => v + 1).values == [0, 3, 5]
  expect highest_by(under([9, 0]), (_, v) => min(v + 3, 5), (_, v) => v + 1) fails :bad_rise(0)

  // Letting a faster value hold is enough.
  expect highest_by(under([9, 0]), (_, v) => max(v, min(v + 3, 5)), (_, v) => v + 1).values
    == [1, 0]
}

test "a negative amount is refused even where adding it changes nothing" {
  expect highest(under([1e30, 1e30]), _ => -1.0, _ => 0.0) fails :bad_rise(0)
  expect even([Int.min_value(), Int.min_value()], 0, -1) fails :bad_fall(0)
}

test "the largest Int means no limit, and nothing overflows" {
  (least, most) = (Int.min_value(), Int.max_value())
  expect even([1, most, 5, most], most, most).values == [1, most, 5, most]
  expect even([least, most, most, most], most, 0).values == [least, most, most, most]
  expect even([least, most, most, most], most - 1, 0).values == [least, -2, most - 3, most]
}

test "the largest Int means no limit even from below zero" {
  (least, most) = (Int.min_value(), Int.max_value())
  expect even([0, least, 0], most, most).values == [0, least, 0]
  expect even([most, -12, most], most, most).causes == [0, 1, 2]

  items = [Item { ceiling: least }, Item { ceiling: 0, floor: 0 }]
  expect highest(items, _ => most, _ => 0).values == [least, 0]
}

test "infinity means no limit, or no ceiling" {
  infinity = F64.infinity()
  levels = under([-infinity, 3.0, infinity, 0.0])
  expect highest(levels, _ => infinity, _ => 2.0).values == [-infinity, 3.0, 2.0, 0.0]
  expect highest(under([infinity, infinity]), _ => 0.0, _ => 1.0).values == [infinity, infinity]

  narrow = under([-F32.infinity(), 3.0, F32.infinity(), 0.0])
  expect highest(narrow, _ => F32.infinity(), _ => 2.0).values[1..] == [3.0, 2.0, 0.0]
}

test "no limit lets a level leave silence for any ceiling, in either direction" {
  wide = F64.infinity()
  for peak in [1e300, wide] {
    expect highest(under([-wide, peak, -wide]), _ => wide, _ => wide).values == [-wide, peak, -wide]
  }

  narrow = F32.infinity()
  for peak in [1e38, narrow] {
    expect highest(under([-narrow, peak, -narrow]), _ => narrow, _ => narrow).values
      == [-narrow, peak, -narrow]
  }
}

test "a finite limit never lets a level leave silence" {
  (silence, most) = (-F64.infinity(), F64.max_value())
  profile = highest(under([0.0, silence, 0.0]), _ => most, _ => most)
  expect profile.values == [silence, silence, silence] and profile.causes == [1, 1, 1]
}

test "NaN is refused, wherever it comes from" {
  nan = 0.0 / 0.0
  items = under([1.0, 2.0, 3.0])
  expect highest(items, _ => nan, _ => 0.0) fails :bad_rise(0)
  expect highest(items, _ => 0.0, _ => nan) fails :bad_fall(0)
  expect highest_by(under([1.0, nan]), (_, v) => v, (_, v) => v) fails :not_a_number(1)
  expect highest_by(
    [Item { ceiling: 1.0, floor: nan }],
    (_, v) => v,
    (_, v) => v,
  ) fails :not_a_number(0)
  expect highest_by(items, (gap, v) => if gap == 1 { nan } else { v }, (_, v) => v) fails :bad_rise(
    1
  )
  expect highest_by(items, (_, v) => v, (gap, v) => if gap == 1 { nan } else { v }) fails :bad_fall(
    1
  )
}

test "a limit that hides NaN in a later part of its answer is refused" {
  // A gear, and a speed in that gear. The higher gear settles the comparison before the NaN is
  // seen.
  nan = F64.nan()
  (low, high) = (Item { ceiling: (1, 9.0) }, Item { ceiling: (3, 9.0), floor: (2, 5.0) })
  expect highest_by([low, high], (_, v) => (v.0 + 1, nan), (_, _) => (9, 0.0)) fails :bad_rise(0)
  expect highest_by([high, low], (_, _) => (9, 0.0), (_, v) => (v.0 + 1, nan)) fails :bad_fall(0)
}

test "bad input is reported before an unmet floor, wherever it is" {
  at = each(0, 1, 30, 98)
  nan = F64.nan()
  var items = List.filled(100, Item { ceiling: 1.0, floor: 2.0 })
  expect highest(items, gap => if gap == at { -1.0 } else { 0.0 }, _ => 0.0) fails :bad_rise(gap)
    and gap == at
  expect highest(items, _ => 0.0, gap => if gap == at { -1.0 } else { 0.0 }) fails :bad_fall(gap)
    and gap == at

  items[at + 1] = each(Item { ceiling: nan }, Item { ceiling: 1.0, floor: nan })
  expect highest(items, _ => 0.0, _ => 0.0) fails :not_a_number(item) and item == at + 1
}

test "neither highest nor highest_by asks about a gap after the last item" {
  amounts = [1, 2]  // Asking for a third would panic.
  items = under([0, 9, 0])
  expect highest(items, gap => amounts[gap], gap => amounts[gap]).values == [0, 1, 0]
  expect highest_by(items, (gap, v) => v + amounts[gap], (gap, v) => v + amounts[gap]).values
    == [0, 1, 0]
}

test "a problem says where it is" {
  expect "{Problem<Int>.not_a_number(2)}" == "item 2 has a bound that isn't a number"
  expect "{Problem<Int>.bad_rise(3)}"
    == "the limit on rising across gap 3 is negative, or isn't a number"
  expect "{Problem<Int>.bad_fall(4)}"
    == "the limit on falling across gap 4 is negative, or isn't a number"
}

test "a ceiling is seen from the far end of a long list" {
  size = 200_000
  profile = even(List.filled_by(size, at => if at == size - 1 { 0 } else { size }), 1, 1)
  expect profile.values[0] == size - 1 and profile.causes[0] == size - 1
  expect profile.phases
    == [Phase { direction: :falling, first: 0, last: size - 1, cause: size - 1 }]
}
