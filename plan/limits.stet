// A running plan's limits on rising and falling.
part of lookahead

// How far the value may go up or down across a gap. For no limit, give infinity or the largest Int.
pub data Amounts<V> { rise: V, fall: V }

fn rise_by_amount<V: Level>(amounts: Amounts<V>, before: V) -> V { before.plus(amounts.rise) }

fn fall_by_amount<V: Level>(amounts: Amounts<V>, after: V) -> V { after.plus(amounts.fall) }

// The sweeps only see the sums, and a negative amount can vanish in one by rounding.
fn find_bad_amount<V: Level>(gap: Size, amounts: Amounts<V>) -> PlanProblem? {
  if not (amounts.rise >= 0) { return :bad_rise(gap) }
  if not (amounts.fall >= 0) { return :bad_fall(gap) }
  none
}

fn find_no_fault<G: Owned>(_gap: Size, _brought: G) -> PlanProblem? { none }

// Whether the gap's limit on falling gives a good answer for this value.
fn Plan.is_fall_good(self, gap: G, after: V) -> Bool { can_hold(after, @fall_from(gap, after)) }

// The most that the value may be before one of the window's gaps, given the value after it.
fn Plan.fall_across(self, at: Size, after: V) -> V fails PlanProblem {
  require at < @gaps.size
  claim if fails problem {
    if @is_safe() and @lowest <= after <= @window[at + 1].value { @is_to_blame(problem) }
  }

  reach = @fall_from(@gaps[at], after)
  if not can_hold(after, reach) { fail :bad_fall(@start() + at) }
  reach
}
