import lookahead { Item }

fn phases_of(ceilings: [Int], rise: Int, fall: Int) -> List<Text> {
  profile = lookahead.highest(ceilings.map(ceiling => Item { ceiling }), _ => rise, _ => fall)
  profile.phases.map(phase => "{phase.direction.name} {phase.first}-{phase.last} by {phase.cause}")
}

test "a trip from rest to rest has three phases" {
  expect phases_of([0, 5, 5, 5, 5, 5, 5, 5, 0], 2, 3)
    == ["rising 0-3 by 0", "holding 3-6 by 3", "falling 6-8 by 8"]
}

test "a list with no gaps has no phases" {
  expect phases_of([], 1, 1) == [] and phases_of([4], 1, 1) == []
}

test "a fall is split where it's for another ceiling" {
  expect phases_of([9, 9, 4, 9, 9, 0], 2, 2)
    == ["falling 0-2 by 2", "holding 2-3 by 2", "falling 3-5 by 5"]
  expect phases_of([9, 9, 3, 9, 0], 2, 2) == ["falling 0-2 by 2", "falling 2-4 by 4"]
}

test "a rise is split where it starts from another ceiling" {
  expect phases_of([0, 9, 3, 9, 9], 2, 2) == ["rising 0-2 by 0", "rising 2-4 by 2"]
}

test "a hold names the ceiling that it runs along, even if it reaches that level early" {
  expect phases_of([0, 9, 9, 2, 2], 1, 1) == ["rising 0-2 by 0", "holding 2-4 by 3"]
}

test "a hold that touches no ceiling names what holds down its start" {
  expect phases_of([0, 9, 9, 0], 1, 1)
    == ["rising 0-1 by 0", "holding 1-2 by 0", "falling 2-3 by 3"]
}

test "a long rise, hold or fall is one phase" {
  length = each(9, 17, 300, 70_000)
  ceilings = [0] + List.filled(3 * length - 1, length) + [0]
  expect phases_of(ceilings, 1, 1) == [
    "rising 0-{length} by 0",
    "holding {length}-{2 * length} by {length}",
    "falling {2 * length}-{3 * length} by {3 * length}",
  ]
}

test "a hold finds the ceiling that it runs along, however late that comes" {
  // With no rise allowed, the first ceiling alone would keep all the rest at 2.
  length = each(3, 40, 5_000)
  ceilings = [0] + List.filled(length, 9) + [2, 9, 2]
  profile = lookahead.highest(
    ceilings.map(ceiling => Item { ceiling }),
    gap => if gap == 0 { 2 } else { 0 },
    _ => 9,
  )

  expect profile.phases[1..]
    == [lookahead.Phase { direction: :holding, first: 1, last: length + 3, cause: length + 1 }]
}
