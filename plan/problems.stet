// Why a running plan's calls fail, and the message for each.
part of lookahead

// Why a start, an add, a take or the finish failed. These aren't more cases of Problem, since that
// would break a program that matches on one.
pub type PlanProblem =
  | lowest_not_a_number
  // This item's ceiling or floor is NaN.
  | not_a_number(Size)
  // This item's ceiling is under the lowest that was declared.
  | under_lowest(Size)
  // The item after this gap didn't bring it.
  | missing_gap(Size)
  // This gap's limit is NaN, or wouldn't even let the value stay as it is.
  | bad_rise(Size)
  | bad_fall(Size)
  // The value before this gap was handed out, and now can't fall far enough. That takes a fall_from
  // that returns less for a higher value.
  | broken_promise(Size)
  // Nothing can be added after the finish.
  | finished

PlanProblem is Shown {
  fn text(self) -> Text {
    match self {
      :lowest_not_a_number => "the lowest ceiling isn't a number"
      :not_a_number(item) => "{Problem<Int>.not_a_number(item)}"
      :under_lowest(item) => "item {item} has a ceiling under the lowest that was declared"
      :missing_gap(gap) => "gap {gap} didn't come with the item after it"
      :bad_rise(gap) => "{Problem<Int>.bad_rise(gap)}"
      :bad_fall(gap) => "{Problem<Int>.bad_fall(gap)}"
      :broken_promise(gap) =>
        "the limit on falling across gap {gap}, or a later one, gave less for a higher value"
      :finished => "the plan has finished, so nothing can be added"
    }
  }
}

// Why a new ceiling was refused. These aren't more cases of PlanProblem, since that would break a
// program that matches on one.
pub type LowerProblem =
  | not_added(Int)
  | handed_out(Size)
  // This item's new ceiling is NaN, or under the lowest that was declared.
  | not_a_number(Size)
  | under_lowest(Size)
  // The last value that was handed out can't fall to this item's new ceiling in time.
  | too_late(Size)
  // This gap's limit is NaN, or wouldn't even let the value stay as it is.
  | bad_rise(Size)
  | bad_fall(Size)
  | finished

LowerProblem is Shown {
  fn text(self) -> Text {
    match self {
      :not_added(item) => "item {item} hasn't been added"
      :handed_out(item) => "item {item} has already been handed out"
      :not_a_number(item) => "the new ceiling for item {item} isn't a number"
      :under_lowest(item) => "the new ceiling for item {item} is under the lowest that was declared"
      :too_late(item) =>
        "a value that was handed out can't fall to the new ceiling for item {item} in time"
      :bad_rise(gap) => "{PlanProblem.bad_rise(gap)}"
      :bad_fall(gap) => "{PlanProblem.bad_fall(gap)}"
      :finished => "the plan has finished, so no ceiling can be lowered"
    }
  }
}

// Which of a gap's limits gave a bad answer. An add and a new ceiling each report it in their own
// type.
type BadLimit = rise | fall

fn BadLimit.as_plan_problem(self, gap: Size) -> PlanProblem {
  match self {
    :rise => :bad_rise(gap)
    :fall => :bad_fall(gap)
  }
}

fn BadLimit.as_lower_problem(self, gap: Size) -> LowerProblem {
  match self {
    :rise => :bad_rise(gap)
    :fall => :bad_fall(gap)
  }
}
