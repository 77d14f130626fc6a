// How a new ceiling changes the items after it, and whether it comes in time for those before.
part of lookahead

// The window's items from `first` on, as the forward sweep would have left them had that one come
// with this ceiling. They stop where the rest would be as they are. It's a copy, since a limit may
// give a bad answer partway.
fn Plan.ramp_up(self, first: Size, ceiling: V) -> List<Entry<V>> fails LowerProblem {
  require first < @window.size
  claim if succeeds { @is_ramp_up(first, ceiling, result) and result.size > 0 }
  claim if succeeds and @has_risen() and @is_new_ceiling(first, ceiling) {
    @is_rejoined(first, result)
  }

  claim if fails problem {
    if @is_new_ceiling(first, ceiling) { @has_bad_limit(problem) }
  }

  start = @start()
  var ramp = List<Entry<V>>()
  for at in first..@window.size {
    invariant @is_ramp_up(first, ceiling, ramp) and ramp.size == at - first

    was = @window[at]
    var entry = at_ceiling(start + at, if at == first { ceiling } else { was.ceiling }, was.floor)
    if at > 0 {
      before = ramp.last() else @window[at - 1]
      entry = @step_forward(before, @gaps[at - 1], entry) catch bad {
        fail bad.as_lower_problem(start + at - 1)
      }
    }

    ramp.push(entry)

    // An item passes on nothing new if it stays under its new ceiling, or at its old one.
    if at == first and entry.is_held() { break }
    if at > first and not entry.is_held() and not was.is_held() { break }
  }

  ramp
}

// Whether the last value that was handed out can fall to this ceiling by the window's item `last`.
// Settling it only left room to fall to the lowest ceiling by the end of the window.
fn Plan.can_fall_to(self, last: Size, ceiling: V) -> Bool fails LowerProblem {
  require @first_waiting() <= last < @window.size
  claim if succeeds and not result and @is_new_ceiling(last, ceiling) {
    @is_out_of_reach(@start() + last, ceiling)
  }

  claim if fails problem {
    if @is_new_ceiling(last, ceiling) { @has_bad_limit(problem) }
  }

  claim if succeeds and result and @is_new_ceiling(last, ceiling) {
    @spares_last_handed_out(last, ceiling)
  }

  if @handed_out == 0 { return true }
  var most = ceiling
  for at in reverse 0..last {
    invariant if @is_new_ceiling(last, ceiling) { @is_on_way_down(at, most, last, ceiling) }

    proof way_down_is_under_window(self, at, most, last, ceiling)

    // The ramp down to the new ceiling starts here, so it asks nothing of the items before.
    if @window[at + 1].value <= most { return true }
    most = @limits.fall_from(@gaps[at], most) else fail :bad_fall(@start() + at)
  }

  @window[0].value <= most
}
