// The items that a running plan holds, and the step of the forward sweep that makes each of them.
part of lookahead

// An item's value as far as it's known, and the item that holds it down.
type Entry<V> {
  value: V,
  cause: Size,
  cause_ceiling: V,  // A conflict quotes this, and the cause may be long gone by then.
  ceiling: V,
  floor: V?,
}

// The number of the window's first item.
fn Plan.start(self) -> Size { max(@handed_out - 1, 0) }

// Where the waiting items begin in the window.
fn Plan.first_waiting(self) -> Size { min(@handed_out, 1) }

// One step of the forward sweep. The entry comes at its ceiling, and is held down to what the one
// before can rise to. No call mends a gap once it's in the plan, so a fall to that value is tried
// now, while a bad limit can still be refused.
fn Plan.step_forward(self, before: Entry<V>, gap: G, entry: Entry<V>) -> Entry<V> fails BadLimit {
  reach = @limits.rise_to(gap, before.value) else fail :rise
  risen = if reach < entry.value { entry.held_by(before, reach) } else { entry }
  if @limits.fall_from(gap, risen.value) is none { fail :fall }
  risen
}

fn at_ceiling<V: Plain>(item: Size, ceiling: V, floor: V?) -> Entry<V> {
  Entry { value: ceiling, cause: item, cause_ceiling: ceiling, ceiling, floor }
}

fn Entry.is_held<V: Ordered + Plain>(self) -> Bool { @value < @ceiling }

// The same item, held down to `reach` by whatever holds its neighbor down.
fn Entry.held_by<V: Plain>(self, neighbor: Entry<V>, reach: V) -> Entry<V> {
  Entry { ..self, value: reach, cause: neighbor.cause, cause_ceiling: neighbor.cause_ceiling }
}

fn Entry.answer<V: Ordered + Plain>(self, item: Size) -> Answer<V> {
  if @floor is some(floor) and @value < floor {
    return :conflict(Conflict {
      item,
      floor,
      highest: @value,
      cause: @cause,
      ceiling: @cause_ceiling,
    })
  }

  :settled(@settled(item))
}

fn Entry.settled<V: Plain>(self, item: Size) -> Settled<V> {
  Settled { item, value: @value, cause: @cause }
}
