// Divides a profile into stretches in which the value rises, holds or falls.
//
// The rule comes in two shapes. `divide` has the whole list, and runs along each phase in a tight
// loop. A running plan has let go of the items that it handed out, so it keeps an `Open` phase and
// extends that a gap at a time. `divide` could do the same, but `highest` would then do 15 to 25%
// more work.
//
// Proofs keep the two alike. `divide` claims rules.are_phases_of, and a plan claims to hand out the
// phases that meet that rule. tests/plan_whole.tests compares them too.
import ./lookahead { Settled }
import ./rules { are_phases_of, covers, describes, is_complete, names_first_ceiling }

pub type Direction = rising | holding | falling

// The gaps between the items `first` and `last`. The next phase starts at the item where this ends.
pub data Phase {
  direction: Direction,
  first: Size,
  last: Size,

  // The item whose ceiling the value is rising from, falling for or held at.
  cause: Size,
}

pub fn divide<V: Ordered>(values: [V], causes: [Size]) -> List<Phase> {
  require causes.size == values.size
  claim are_phases_of(result, values, causes)

  var phases = List<Phase>(), first: Size = 0
  while first + 1 < values.size {
    invariant covers(phases, first) and (first == 0 or first < values.size)
    decreases values.size - first

    phase = if values[first] < values[first + 1] {
      rising_phase(values, causes, first)
    } else if values[first] > values[first + 1] {
      falling_phase(values, causes, first)
    } else {
      holding_phase(values, causes, first)
    }

    phases.push(phase)
    first = phase.last
  }

  phases
}

// A step up is explained by what holds down its start. Its end may just be the next ceiling.
fn rising_phase<V: Ordered>(values: [V], causes: [Size], first: Size) -> Phase {
  require first + 1 < values.size, causes.size == values.size
  claim result.first == first and first < result.last < values.size
  claim is_complete(result, values, causes)
  claim if values[first] < values[first + 1] { describes(result, values, causes) }

  cause = causes[first]
  var last = first + 1
  while last + 1 < values.size and values[last] < values[last + 1] and causes[last] == cause {
    last += 1
  }

  Phase { direction: :rising, first, last, cause }
}

// A step down is explained by what holds down its end.
fn falling_phase<V: Ordered>(values: [V], causes: [Size], first: Size) -> Phase {
  require first + 1 < values.size, causes.size == values.size
  claim result.first == first and first < result.last < values.size
  claim is_complete(result, values, causes)
  claim if values[first] > values[first + 1] { describes(result, values, causes) }

  cause = causes[first + 1]
  var last = first + 1
  while last + 1 < values.size and values[last] > values[last + 1] and causes[last + 1] == cause {
    last += 1
  }

  Phase { direction: :falling, first, last, cause }
}

// Each item along a level ceiling is its own cause, so a hold isn't split where the cause changes.
// It names its first item that's at its own ceiling, or else what holds down its start.
fn holding_phase<V: Ordered>(values: [V], causes: [Size], first: Size) -> Phase {
  require first + 1 < values.size, causes.size == values.size
  claim result.first == first and first < result.last < values.size
  claim is_complete(result, values, causes)
  claim if not (values[first] < values[first + 1] or values[first] > values[first + 1]) {
    describes(result, values, causes)
  }

  claim names_first_ceiling(result, causes)

  var last = first + 1
  while last + 1 < values.size and values[last] == values[last + 1] { last += 1 }

  for at in first..=last {
    if causes[at] == at { return Phase { direction: :holding, first, last, cause: at } }
  }

  Phase { direction: :holding, first, last, cause: causes[first] }
}

// The phase that a list ends in so far, when the list is still arriving.
pub type Open {
  pub readonly phase: Phase,
  is_at_ceiling: Bool,  // Whether it's a hold that has met an item at its own ceiling.
}

// The phase that the gap between two neighbors would be by itself.
pub fn across<V: Ordered>(before: Settled<V>, after: Settled<V>) -> Open {
  (first, last) = (before.item, after.item)
  (direction, cause): (Direction, Size) = if before.value < after.value {
    (:rising, before.cause)
  } else if before.value > after.value {
    (:falling, after.cause)
  } else {
    (:holding, if before.cause != first and after.cause == last { last } else { before.cause })
  }

  is_at_ceiling = direction is :holding and (before.cause == first or after.cause == last)
  Open { phase: Phase { direction, first, last, cause }, is_at_ceiling }
}

// Takes in the next gap, or returns none if that starts another phase.
pub fn Open.joined(self, next: Open) -> Open? {
  if next.phase.direction != @phase.direction { return none }
  if @phase.direction is not :holding and next.phase.cause != @phase.cause { return none }

  cause = if next.is_at_ceiling and not @is_at_ceiling { next.phase.cause } else { @phase.cause }
  Open {
    phase: Phase { ..@phase, last: next.phase.last, cause },
    is_at_ceiling: @is_at_ceiling or next.is_at_ceiling,
  }
}

// It's as much of this finished phase as has arrived.
pub spec fn Open.is_start_of(self, finished: Phase, causes: [Size]) -> Bool {
  Phase { direction, first, last, cause } = @phase
  direction == finished.direction
    and first == finished.first
    and first < last <= finished.last < causes.size
    and if direction is :holding {
      @is_at_ceiling == (any at in first..=last { causes[at] == at })
        and cause == if @is_at_ceiling { finished.cause } else { causes[first] }
    } else {
      cause == finished.cause and not @is_at_ceiling
    }
}
