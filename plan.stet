// Plans a list that's still arriving. Adding an item takes one step of the forward sweep, and the
// backward sweep runs over just the items that are being handed out.
part of lookahead

// How far the value may go up or down across a gap. For no limit, give infinity or the largest Int.
pub data Amounts<V> { rise: V, fall: V }

// An item's final value, and the item whose ceiling holds it down.
pub data Settled<V> { item: Size, value: V, cause: Size }

// An item whose floor can't be met is handed out as a conflict, in place of its value.
pub type Answer<V> = settled(Settled<V>) | conflict(Conflict<V>)

// What one call hands out, in order. A phase comes with the first item beyond its last, or else at
// the finish.
pub data Batch<V> { answers: List<Answer<V>> = [], phases: List<Phase> = [] }

// These aren't more cases of Problem, since that would break a program that matches on one.
pub type PlanProblem =
  | lowest_not_a_number
  // This item's ceiling or floor is NaN.
  | not_a_number(Size)
  // This item's ceiling is under the lowest that was declared.
  | under_lowest(Size)
  // The item after this gap didn't bring it.
  | missing_gap(Size)
  // This gap's limit is NaN, or wouldn't even let the value stay as it is.
  | bad_rise(Size)
  | bad_fall(Size)
  // The value before this gap was handed out, and now can't fall far enough. That takes a fall_from
  // that returns less for a higher value.
  | broken_promise(Size)
  // Nothing can be added after the finish.
  | finished

PlanProblem is Shown {
  fn text(self) -> Text {
    match self {
      :lowest_not_a_number => "the lowest ceiling isn't a number"
      :not_a_number(item) => "{Problem<Int>.not_a_number(item)}"
      :under_lowest(item) => "item {item} has a ceiling under the lowest that was declared"
      :missing_gap(gap) => "gap {gap} didn't come with the item after it"
      :bad_rise(gap) => "{Problem<Int>.bad_rise(gap)}"
      :bad_fall(gap) => "{Problem<Int>.bad_fall(gap)}"
      :broken_promise(gap) =>
        "the limit on falling across gap {gap}, or a later one, gave less for a higher value"
      :finished => "the plan has finished, so nothing can be added"
    }
  }
}

// Why a new ceiling was refused. These aren't more cases of PlanProblem, for the same reason.
pub type LowerProblem =
  | not_added(Int)
  | handed_out(Size)
  // This item's new ceiling is NaN, or under the lowest that was declared.
  | not_a_number(Size)
  | under_lowest(Size)
  // The last value that was handed out can't fall to this item's new ceiling in time.
  | too_late(Size)
  // This gap's limit is NaN, or wouldn't even let the value stay as it is.
  | bad_rise(Size)
  | bad_fall(Size)
  | finished

LowerProblem is Shown {
  fn text(self) -> Text {
    match self {
      :not_added(item) => "item {item} hasn't been added"
      :handed_out(item) => "item {item} has already been handed out"
      :not_a_number(item) => "the new ceiling for item {item} isn't a number"
      :under_lowest(item) => "the new ceiling for item {item} is under the lowest that was declared"
      :too_late(item) =>
        "a value that was handed out can't fall to the new ceiling for item {item} in time"
      :bad_rise(gap) => "{PlanProblem.bad_rise(gap)}"
      :bad_fall(gap) => "{PlanProblem.bad_fall(gap)}"
      :finished => "the plan has finished, so no ceiling can be lowered"
    }
  }
}

// An item's value as far as it's known, and the item that holds it down.
type Entry<V> {
  value: V,
  cause: Size,
  cause_ceiling: V,  // A conflict quotes this, and the cause may be long gone by then.
  ceiling: V,
  floor: V?,
}

// G is what each gap brings, such as its Amounts or a distance.
pub type Plan<V: Ordered + Plain, G: Owned> {
  lowest: V,
  rise_to: fn(G, V) -> V,
  fall_from: fn(G, V) -> V,
  find_fault: fn(Size, G) -> PlanProblem?,

  // The last item that was handed out, if any, and those that wait. Each is as high as its own
  // ceiling and those before it allow.
  window: List<Entry<V>> = [],
  gaps: List<G> = [],
  peak_size: Size = 0,  // The most that a take has found in the window, since it last shrank.

  added: Size = 0,
  handed_out: Size = 0,
  added_by_last_take: Size = 0,  // This goes back to 0 when a ceiling is lowered.
  open: phases.Open? = none,     // The phase that ends at the last item handed out.
  is_finished: Bool = false,

  // This is only for the claims, whose terms are in proofs/plan_proof.stet. It takes no memory.
  history: ProofOnly<History<V, G>> = proof_only(History {}),
}
  where gaps.size == max(window.size - 1, 0),
    handed_out <= added,
    window.size == added - max(handed_out - 1, 0)

// The number of the window's first item.
fn Plan.start(self) -> Size { max(@handed_out - 1, 0) }

// Where the waiting items begin in the window.
fn Plan.first_waiting(self) -> Size { min(@handed_out, 1) }

// The claims on starting are in proved_plan.stet. Here they couldn't be proved in a program that
// never starts a plan, since proofs can't read a stored function that only unused code makes.

// Starts a plan for Ints, F64s or F32s, whose gaps each bring two fixed amounts. No item may have a
// ceiling under `lowest`.
pub fn start_plan<V: Level>(lowest: V) -> Plan<V, Amounts<V>> fails PlanProblem {
  Plan { ..start_plan_by(lowest, rise_by_amount, fall_by_amount), find_fault: find_bad_amount }
}

// Starts a plan whose limits depend on the value. The functions are like highest_by's, but are
// given what the gap brought, and not its number. They may be asked, repeatedly, about any value
// from `lowest` up to the item's ceiling.
pub fn start_plan_by<V: Ordered + Plain, G: Owned>(
  lowest: V,
  take rise_to: fn(G, V) -> V,
  take fall_from: fn(G, V) -> V,
) -> Plan<V, G> fails PlanProblem {
  if lowest != lowest { fail :lowest_not_a_number }
  Plan { lowest, rise_to, fall_from, find_fault: find_no_fault }
}

fn rise_by_amount<V: Level>(amounts: Amounts<V>, before: V) -> V { before.plus(amounts.rise) }
fn fall_by_amount<V: Level>(amounts: Amounts<V>, after: V) -> V { after.plus(amounts.fall) }

// The sweeps only see the sums, and a negative amount can vanish in one by rounding.
fn find_bad_amount<V: Level>(gap: Size, amounts: Amounts<V>) -> PlanProblem? {
  if not (amounts.rise >= 0) { return :bad_rise(gap) }
  if not (amounts.fall >= 0) { return :bad_fall(gap) }
  none
}

fn find_no_fault<G: Owned>(_gap: Size, _brought: G) -> PlanProblem? { none }

// The number of items that have been added, and not yet handed out.
pub fn Plan.waiting(self) -> Size {
  claim if @is_safe() { result == @history.items.size - @history.answers.size }

  @added - @handed_out
}

// Adds the next item, and the gap before it. The first item has no such gap, so there it's ignored.
pub fn Plan.add(edit self, item: Item<V>, take gap: G? = none) fails PlanProblem {
  claim if fails { identical(self, old self) }
  claim if fails problem { (old self).is_refusal(problem, item, gap) }
  claim if succeeds { (old self).can_add(item, gap) }
  claim if succeeds { identical(@history, (old @history).adding(item, gap)) }
  claim if (old self).is_safe() { @is_safe() }
  claim if (old self).is_right() { @is_right() }
  claim if (old self).has_good_gaps() { @has_good_gaps() }

  spec history = @history.adding(item, gap)
  number = @added
  if @is_finished { fail :finished }
  if has_nan(item) { fail :not_a_number(number) }
  if item.ceiling < @lowest { fail :under_lowest(number) }

  var entry = at_ceiling(number, item.ceiling, item.floor)
  if @window.last() is some(before) {
    brought = take gap else fail :missing_gap(number - 1)
    if @find_fault(number - 1, brought) is some(problem) { fail problem }

    reach = @rise_to(brought, before.value)
    if not can_hold(before.value, reach) { fail :bad_rise(number - 1) }
    if reach < entry.value { entry = entry.held_by(before, reach) }

    // No call mends a gap once it's in the plan, so a bad one could fail every take from then on.
    if not (@is_fall_good(brought, @lowest) and @is_fall_good(brought, entry.value)) {
      fail :bad_fall(number - 1)
    }

    @gaps.push(brought)
  }

  @window.push(entry)
  @added += 1
  @history = proof_only(history)
}

// Lowers the ceiling of an item that's still waiting, as if it had been added with this one. A
// ceiling that's no lower than the item's present one changes nothing, and one that would
// change a value that has been handed out is refused.
pub fn Plan.lower_ceiling(edit self, item: Int, ceiling: V) fails LowerProblem {
  claim if fails { identical(self, old self) }
  claim if fails problem {
    if @is_safe() { @is_refusal_to_lower(problem, item, ceiling) }
  }

  claim if succeeds {
    not @is_finished
      and @handed_out <= item < @added
      and ceiling == ceiling
      and not (ceiling < @lowest)
  }

  claim if succeeds and (old self).is_safe() {
    identical(@history, (old @history).lowering(item, ceiling))
      and (ceiling < (old @history).items[item].ceiling or identical(self, old self))
  }

  claim if (old self).is_safe() and (old self).has_risen() { @is_safe() and @has_risen() }
  claim if (old self).is_right() { @is_right() }
  claim if (old self).has_good_gaps() { @has_good_gaps() }

  if @is_finished { fail :finished }
  if item < 0 or item >= @added { fail :not_added(item) }
  if item < @handed_out { fail :handed_out(item) }
  if ceiling != ceiling { fail :not_a_number(item) }
  if ceiling < @lowest { fail :under_lowest(item) }

  at = item - @start()
  if ceiling >= @window[at].ceiling { return }
  ramp = @ramp_up(at, ceiling)
  if not @can_fall_to(at, ceiling) { fail :too_late(item) }
  @window[at..at + ramp.size].copy_from(ramp)
  @added_by_last_take = 0
  @history = proof_only(@history.lowering(item, ceiling))
}

// Hands out the items whose value and cause no later item could change.
pub fn Plan.take_settled(edit self) -> Batch<V> fails PlanProblem {
  claim if fails { identical(self, old self) }
  claim if succeeds { identical(@history, (old @history).handing_out(result)) }
  claim if (old self).is_safe() { @is_safe() }
  claim if (old self).is_right() { @is_right() }
  claim if (old self).has_good_gaps() { @has_good_gaps() }
  claim if succeeds and (old self).is_right() { @has_none_settled() }
  claim if fails problem {
    if @is_safe() { @is_to_blame(problem) }
  }

  claim if fails :broken_promise(_) and @is_right() {
    every whole: Whole<V, G> { not @could_become(whole) }
  }

  count = @count_settled()

  // A list that needs no ceiling lowered follows all of the window.
  prove every whole: Whole<V, G> {
    if @is_right() and @could_become(whole) { @is_part_of(whole) }
  } by {
    follows_while_shared(self, @window.size, whole)
  }

  // A lower ceiling that's in time for the items going out is in time for those that went before.
  prove every whole: Whole<V, G> {
    if @is_right() and @could_lower_to(whole) and @shares(count, whole) {
      @follows(count, whole)
        and if count > 0 and not @needs_lowering(@start() + count - 1, whole) {
          @is_anchored(count, whole) and @follows_phases(whole)
        }
    }
  } by {
    follows_while_shared(self, count, whole)
    cause_is_passed_back(whole, @start(), @start() + count - 1)
  }

  batch = @hand_out(count)
  @added_by_last_take = @added
  batch
}

// Ends the list, and hands out all that's left.
pub fn Plan.finish(edit self) -> Batch<V> fails PlanProblem {
  claim if fails { identical(self, old self) }
  claim if succeeds { identical(@history, (old @history).handing_out(result)) }
  claim if succeeds { @is_finished and @waiting() == 0 }
  claim if (old self).is_safe() { @is_safe() }
  claim if (old self).is_right() { @is_right() }
  claim if (old self).has_good_gaps() { @has_good_gaps() }
  claim if fails problem {
    if @is_safe() { @is_to_blame(problem) }
  }

  claim if fails and @is_right() {
    every whole: Whole<V, G> { not (@could_become(whole) and whole.items.size == @added) }
  }

  prove every whole: Whole<V, G> {
    if @is_right() and @could_become(whole) and whole.items.size == @added {
      @is_anchored(@window.size, whole) and @follows_phases(whole)
    }
  } by {
    prove @could_lower_to(whole) and @is_in_time(whole)
    follows_while_shared(self, @window.size, whole)
  }

  spec history = @history
  var batch = @hand_out(@window.size)
  if @open.take() is some(open) { batch.phases.push(open.phase) }
  @is_finished = true
  @history = proof_only(history.handing_out(batch))

  // The proof is found without these steps, but only by a long search.
  prove if (old self).is_right() { @is_safe() and @has_risen() }
  prove if (old self).is_right() { @is_last_take_current() }
  batch
}

// Whether the gap's limit on falling gives a good answer for this value.
fn Plan.is_fall_good(self, gap: G, after: V) -> Bool { can_hold(after, @fall_from(gap, after)) }

// Whether the last value that was handed out can fall to this ceiling by the window's item `last`.
// Settling it only left room to fall to the lowest ceiling by the end of the window.
fn Plan.can_fall_to(self, last: Size, ceiling: V) -> Bool fails LowerProblem {
  require @first_waiting() <= last < @window.size
  claim if succeeds and not result and @is_lower(last, ceiling) {
    @is_out_of_reach(@start() + last, ceiling)
  }

  claim if fails problem {
    if @is_lower(last, ceiling) { @has_bad_limit(problem) }
  }

  claim if succeeds and result and @handed_out > 0 and @has_risen() and @is_lower(last, ceiling) {
    every whole: Whole<V, G> {
      if @lowers_no_further(last, ceiling, whole) and @follows(1, whole) {
        whole.causes[@start()] != @start() + last
      }
    }
  }

  if @handed_out == 0 { return true }
  var most = ceiling
  for at in reverse 0..last {
    invariant if at == last { identical(most, ceiling) }
    invariant if @lowest <= ceiling and ceiling == ceiling { most == most and @lowest <= most }

    // No way down to the new ceiling has the item `at` above `most`.
    invariant every rival: List<V> {
      if @is_lower(last, ceiling) and @falls_to(@start() + last, ceiling, rival) {
        rival[@start() + at] <= most
      }
    }

    // Given the promise, the new ceiling doesn't take the item `at` under `most`.
    invariant every whole: Whole<V, G> {
      if @is_safe()
          and @lowest <= ceiling
          and @lowers_no_further(last, ceiling, whole)
          and whole.causes[@start() + at] == @start() + last {
        most <= whole.values[@start() + at]
      }
    }

    prove every whole: Whole<V, G> {
      if @is_lower(last, ceiling)
          and @has_risen()
          and @lowers_no_further(last, ceiling, whole)
          and @follows(1, whole)
          and whole.causes[@start()] == @start() + last {
        most < @window[at + 1].value
      }
    } by {
      cause_is_passed_back(whole, @start(), @start() + at + 1)
      prove @rises_like(0, whole)
      prove every i, entry in @window { whole.items[@start() + i].ceiling <= entry.ceiling }
      ramp_is_under_window(self, at, whole)
      prove most <= whole.values[@start() + at + 1]
      prove most < @window[at].value
      prove most < @window[at + 1].ceiling
      prove @is_risen_from(@window[at], at + 1, @window[at + 1])
    }

    // The ramp down to the new ceiling starts here, so it asks nothing of the items before.
    if @window[at + 1].value <= most { return true }
    reach = @fall_from(@gaps[at], most)
    if not can_hold(most, reach) { fail :bad_fall(@start() + at) }
    most = reach
  }

  @window[0].value <= most
}

// The window's items from `first` on, as the forward sweep would have left them had that one come
// with this ceiling. They stop where the rest would be as they are. It's a copy, since a limit may
// give a bad answer partway.
fn Plan.ramp_up(self, first: Size, ceiling: V) -> List<Entry<V>> fails LowerProblem {
  require first < @window.size
  claim if succeeds { @is_ramp_up(first, ceiling, result) and result.size > 0 }
  claim if succeeds and @has_risen() and @is_lower(first, ceiling) { @is_rejoined(first, result) }
  claim if fails problem {
    if @is_lower(first, ceiling) { @has_bad_limit(problem) }
  }

  start = @start()
  var ramp = List<Entry<V>>()
  for at in first..@window.size {
    invariant @is_ramp_up(first, ceiling, ramp) and ramp.size == at - first

    was = @window[at]
    var entry = at_ceiling(start + at, if at == first { ceiling } else { was.ceiling }, was.floor)
    if at > 0 {
      before = ramp.last() else @window[at - 1]
      reach = @rise_to(@gaps[at - 1], before.value)
      if not can_hold(before.value, reach) { fail :bad_rise(start + at - 1) }
      if reach < entry.value { entry = entry.held_by(before, reach) }
      if not @is_fall_good(@gaps[at - 1], entry.value) { fail :bad_fall(start + at - 1) }
    }

    ramp.push(entry)

    // An item passes on nothing new if it stays under its new ceiling, or at its old one.
    if at == first and entry.is_held() { break }
    if at > first and not entry.is_held() and not was.is_held() { break }
  }

  ramp
}

// How many of the window's items are settled. The worst that can come is the lowest ceiling, after
// a gap that allows no fall. It would become the cause of each item that it lowered, and it stops
// at the first that it doesn't lower. Nothing can get past that item to those before it.
fn Plan.count_settled(self) -> Size fails PlanProblem {
  claim if succeeds { result <= @window.size }
  claim if succeeds and result > 0 and @is_safe() {
    every whole: Whole<V, G> {
      if @could_lower_to(whole) and @follows(result, whole) {
        is_anchor(whole, @start() + result - 1) or @needs_lowering(@start() + result - 1, whole)
      }
    }
  }

  claim if succeeds and @is_last_take_current() { @could_all_change(max(result, @first_waiting())) }
  claim if fails problem {
    problem is :bad_fall(_) and if @is_safe() { @is_to_blame(problem) }
  }

  var worst = @lowest
  for at in reverse @first_waiting()..@window.size {
    invariant if at == @window.size { identical(worst, @lowest) }
    invariant if @is_safe() { worst == worst and @lowest <= worst }

    // Given the promise, only lowering a ceiling can make a later item take the item `at` under
    // `worst`.
    invariant every whole: Whole<V, G> {
      if @is_safe() and @could_lower_to(whole) and at < @window.size {
        whole.causes[@start() + at] < @start() + at
          or @needs_lowering(@start() + at, whole)
          or worst <= whole.values[@start() + at]
      }
    }

    // And the worst that can come takes it just there.
    invariant @could_all_change(at)
    invariant every whole: Whole<V, G> {
      if @is_part_of(whole) and @is_lowest_by(@added, whole) and at < @window.size {
        worst == whole.values[@start() + at]
      }
    }

    if at < @gaps.size { worst = @fall_across(at, worst) }
    if @window[at].value <= worst { return at + 1 }

    // The last take started here from the same worst value, and left no settled item waiting.
    if @start() + at + 1 == @added_by_last_take and worst <= @lowest {
      prove every whole: Whole<V, G> {
        if @is_last_take_current() and @is_part_of(whole) and @is_lowest_by(@added, whole) {
          are_caused_later(@handed_out, @added, whole)
        }
      } by {
        prove worst == whole.values[@start() + at]
        prove @is_lowest_by(@added_by_last_take, whole)
        prove every earlier in @handed_out..@start() + at {
          whole.causes[earlier] == whole.causes[@start() + at]
        } by {
          cause_is_passed_back(whole, earlier, @start() + at)
        }
      }

      return 0
    }
  }

  0
}

// Hands out those that still wait among the window's first `count` items.
fn Plan.hand_out(edit self, count: Size) -> Batch<V> fails PlanProblem {
  require count <= @window.size
  claim if fails { identical(self, old self) }
  claim if fails problem {
    if @is_safe() { @is_to_blame(problem) }
  }

  claim if succeeds { identical(@history, (old @history).handing_out(result)) }
  claim if succeeds {
    @handed_out == max(old @handed_out, (old self).start() + count)
  }

  claim if (old self).is_safe() { @is_safe() }
  claim if (old self).has_risen() { @has_risen() }
  claim if (old self).has_good_gaps() { @has_good_gaps() }
  claim every whole: Whole<V, G> {
    if (old self).follows(max(count, (old self).first_waiting()), whole) and succeeds {
      @follows(@first_waiting(), whole)
    }
  }

  claim every whole: Whole<V, G> {
    if (old self).is_anchored(count, whole) { succeeds and @has_answered(whole) }
  }

  claim every whole: Whole<V, G> {
    if (old self).is_anchored(count, whole) and (old self).follows_phases(whole) {
      @follows_phases(whole)
    }
  }

  if count <= @first_waiting() { return Batch {} }
  entries = @lowered(count)

  start = @start()
  (first, next) = (@first_waiting(), @handed_out)
  batch = Batch {
    answers: List.filled_by(count - first, at => entries[first + at].answer(next + at)),
    phases: @close_phases(entries),
  }

  @peak_size = max(@peak_size, @window.size)
  @window.remove_range(0, count - 1)
  @gaps.remove_range(0, count - 1)
  @handed_out = start + count
  @history = proof_only(@history.handing_out(batch))

  // The room that a long wait needed is given back. Doing so at every take would make each add that
  // followed one copy the window.
  if @window.size < @peak_size / 4 {
    @window.shrink_to_fit()
    @gaps.shrink_to_fit()
    @peak_size = @window.size
  }

  batch
}

// The first `count` items of the window, each lowered enough to fall in time for the next.
fn Plan.lowered(self, count: Size) -> List<Entry<V>> fails PlanProblem {
  require count <= @window.size
  claim if succeeds { result.size == count }
  claim if succeeds { @is_lowered_from(0, result) }
  claim if fails problem {
    if @is_safe() { @is_to_blame(problem) }
  }

  claim every whole: Whole<V, G> {
    if @is_anchored(count, whole) { succeeds and are_final(result, 0, whole, @start()) }
  }

  var entries = copy @window[..count]
  for at in reverse 0..count - 1 {
    invariant @is_lowered_from(at, entries)
    invariant if @is_safe() {
      every entry in entries { @lowest <= entry.value }
    }

    invariant every whole: Whole<V, G> {
      if @is_anchored(count, whole) { are_final(entries, max(at, 0), whole, @start()) }
    }

    reach = @fall_across(at, entries[at + 1].value)
    if reach < entries[at].value {
      if at < @first_waiting() { fail :broken_promise(@start()) }
      entries[at] = entries[at].held_by(entries[at + 1], reach)
    }
  }

  entries
}

// The most that the value may be before one of the window's gaps, given the value after it.
fn Plan.fall_across(self, at: Size, after: V) -> V fails PlanProblem {
  require at < @gaps.size
  claim if fails problem {
    if @is_safe() and @lowest <= after <= @window[at + 1].value { @is_to_blame(problem) }
  }

  reach = @fall_from(@gaps[at], after)
  if not can_hold(after, reach) { fail :bad_fall(@start() + at) }
  reach
}

// Carries the open phase along the window's first items, once they're lowered, and returns the
// phases that end on the way.
fn Plan.close_phases(edit self, entries: [Entry<V>]) -> List<Phase> {
  require 0 < entries.size <= @window.size
  claim every whole: Whole<V, G> {
    if (old self).can_close(entries, whole) { @has_closed(result, entries.size - 1, whole) }
  }

  start = @start()
  var closed = List<Phase>()
  for at in 0..entries.size - 1 {
    invariant every whole: Whole<V, G> {
      if (old self).can_close(entries, whole) { @has_closed(closed, at, whole) }
    }

    next = phases.across(entries[at].settled(start + at), entries[at + 1].settled(start + at + 1))
    if @open is some(open) {
      joined = open.joined(next)
      if joined is none { closed.push(open.phase) }
      @open = joined else next
    } else {
      @open = next
    }
  }

  closed
}

fn at_ceiling<V: Plain>(item: Size, ceiling: V, floor: V?) -> Entry<V> {
  Entry { value: ceiling, cause: item, cause_ceiling: ceiling, ceiling, floor }
}

fn Entry.is_held<V: Ordered + Plain>(self) -> Bool { @value < @ceiling }

// The same item, held down to `reach` by whatever holds its neighbor down.
fn Entry.held_by<V: Plain>(self, neighbor: Entry<V>, reach: V) -> Entry<V> {
  Entry { ..self, value: reach, cause: neighbor.cause, cause_ceiling: neighbor.cause_ceiling }
}

fn Entry.answer<V: Ordered + Plain>(self, item: Size) -> Answer<V> {
  if @floor is some(floor) and @value < floor {
    return :conflict(Conflict {
      item,
      floor,
      highest: @value,
      cause: @cause,
      ceiling: @cause_ceiling,
    })
  }

  :settled(@settled(item))
}

fn Entry.settled<V: Plain>(self, item: Size) -> Settled<V> {
  Settled { item, value: @value, cause: @cause }
}
