// The words for all that went into a running plan and came out of it, and for the whole list that
// it has to match. They know nothing of a plan's fields, and plan_promises.stet applies them to
// one. Like rules.stet, none of this is compiled.
import ./lookahead { Answer, Batch, Item, Limits, Phase }
import ./rules { meets_floor }

// All that a plan has accepted, and all that it has handed out.
pub spec data History<V, G> {
  items: List<Item<V>> = [],
  gaps: List<G> = [],
  answers: List<Answer<V>> = [],
  phases: List<Phase> = [],
}

pub spec fn History.adding(self, item: Item<V>, gap: G?) -> History<V, G> {
  gaps = if @items.size > 0 and gap is some(brought) { @gaps + [brought] } else { @gaps }
  History { ..self, items: @items + [item], gaps }
}

// The item is as if it had been added with this ceiling, unless its own is no higher.
pub spec fn History.lowering<V: Ordered + Plain, G: Owned>(
  self,
  item: Int,
  ceiling: V,
) -> History<V, G> {
  var items = @items
  if 0 <= item < items.size and ceiling < items[item].ceiling {
    items[item] = Item { ..items[item], ceiling }
  }

  History { ..self, items }
}

pub spec fn History.handing_out(self, batch: Batch<V>) -> History<V, G> {
  History { ..self, answers: @answers + batch.answers, phases: @phases + batch.phases }
}

// The limits answer as these functions do, at every gap and for every value.
pub spec fn answer_as<V: Ordered + Plain, G: Owned>(
  limits: Limits<V, G>,
  rise_to: pure fn(G, V) -> V? uses nothing,
  fall_from: pure fn(G, V) -> V? uses nothing,
) -> Bool {
  every gap: G {
    every value: V {
      identical(limits.rise_to(gap, value), rise_to(gap, value))
        and identical(limits.fall_from(gap, value), fall_from(gap, value))
    }
  }
}

// A limit's answer is a number, and no less than it was given.
pub spec fn lets_hold<V: Ordered + Plain>(value: V, reach: V) -> Bool {
  reach == reach and value <= reach
}

// The value doesn't go up from `from` to `to`, or the limit's answer is good and allows that.
pub spec fn is_within<V: Ordered + Plain>(from: V, to: V, answer: V?) -> Bool {
  to <= from or (answer is some(reach) and to <= reach)
}

// The limit's answer is good, and `to` is the lower of that and `top`.
pub spec fn is_full_step<V: Ordered + Plain>(from: V, to: V, answer: V?, top: V) -> Bool {
  answer is some(reach) and rules.is_full_step(from, to, reach, top)
}

// Both answers are good, and the first is less.
pub spec fn reaches_less<V: Ordered + Plain>(answer: V?, other: V?) -> Bool {
  answer is some(reach) and other is some(other_reach) and reach < other_reach
}

// The value that an item has, or would have without its floor.
pub spec fn value_of<V: Ordered + Plain>(answer: Answer<V>) -> V {
  match answer {
    :settled(settled) => settled.value
    :conflict(conflict) => conflict.highest
  }
}

// The answer is for this item, is under its ceiling, and is a conflict just if it's under its
// floor.
pub spec fn is_in_bounds<V: Ordered + Plain>(answer: Answer<V>, at: Int, item: Item<V>) -> Bool {
  value_of(answer) <= item.ceiling and match answer {
    :settled(settled) => settled.item == at and meets_floor(item, settled.value)
    :conflict(conflict) => conflict.item == at and not meets_floor(item, conflict.highest)
  }
}

// The items have been handed out once each and in order, within their bounds, and no step breaks a
// limit. It makes no difference which call handed out which.
pub spec fn History.is_safe<V: Ordered + Plain, G: Owned>(self, limits: Limits<V, G>) -> Bool {
  @answers.size <= @items.size
    and @gaps.size == max(@items.size - 1, 0)
    and (every at, answer in @answers { is_in_bounds(answer, at, @items[at]) })
    and every gap in 0..@answers.size - 1 {
      (before, after) = (value_of(@answers[gap]), value_of(@answers[gap + 1]))
      is_within(before, after, limits.rise_to(@gaps[gap], before))
        and is_within(after, before, limits.fall_from(@gaps[gap], after))
    }
}

// The answer has this item's value and cause, and a conflict quotes the caller's floor and ceiling.
pub spec fn is_answer<V: Ordered + Plain>(
  answer: Answer<V>,
  at: Int,
  items: [Item<V>],
  value: V,
  cause: Size,
) -> Bool {
  0 <= at < items.size
    and cause < items.size
    and identical(value_of(answer), value)
    and match answer {
      :settled(settled) =>
        settled.item == at and settled.cause == cause and meets_floor(items[at], value)
      :conflict(conflict) => conflict.item == at
        and conflict.cause == cause
        and identical(items[at].floor, some(conflict.floor))
        and identical(conflict.ceiling, items[cause].ceiling)
        and value < conflict.floor
    }
}

// Each answer so far is the one that these values and causes give.
pub spec fn History.agrees<V: Ordered + Plain, G: Owned>(
  self,
  items: [Item<V>],
  values: [V],
  causes: [Size],
) -> Bool {
  @answers.size <= values.size
    and values.size == causes.size
    and every at, answer in @answers { is_answer(answer, at, items, values[at], causes[at]) }
}

// The phases so far are the first of these, and each came with the first item beyond its last.
pub spec fn History.has_phases(self, phases: [Phase], is_finished: Bool) -> Bool {
  if is_finished { return @phases == phases }
  @phases.is_prefix_of(phases)
    and (every phase in @phases { phase.last + 1 < @answers.size })
    and (@phases.size == phases.size or phases[@phases.size].last + 1 >= @answers.size)
}

// The list begins with what has been added.
pub spec fn History.begins(self, items: [Item<V>], gaps: [G]) -> Bool {
  @items.size <= items.size
    and @gaps.size <= gaps.size
    and gaps.size == max(items.size - 1, 0)
    and (every at, item in @items { identical(item, items[at]) })
    and every at, gap in @gaps { identical(gap, gaps[at]) }
}

// The list begins with what has been added, except that the items that wait may have lower
// ceilings.
pub spec fn History.begins_above<V: Ordered + Plain, G: Owned>(
  self,
  items: [Item<V>],
  gaps: [G],
) -> Bool {
  @items.size <= items.size
    and @gaps.size <= gaps.size
    and gaps.size == max(items.size - 1, 0)
    and (every at, item in @items {
      if at < @answers.size {
        identical(item, items[at])
      } else {
        items[at].ceiling <= item.ceiling
      }
    })
    and every at, gap in @gaps { identical(gap, gaps[at]) }
}

// The caller's promise, as far as a plan needs it: no value from the lowest up to an item's own can
// be fallen to from higher than that can.
pub spec fn keeps_promise<V: Ordered + Plain, G: Owned>(
  lowest: V,
  gaps: [G],
  values: [V],
  limits: Limits<V, G>,
) -> Bool {
  gaps.size == max(values.size - 1, 0) and every at, gap in gaps {
    every lower: V {
      if lower == lower and lowest <= lower <= values[at + 1] {
        not reaches_less(limits.fall_from(gap, values[at + 1]), limits.fall_from(gap, lower))
      }
    }
  }
}

// The caller also promises that it makes no difference which of two equal values is fallen to,
// such as 0.0 and -0.0. Only the claim that a take leaves nothing settled needs this.
pub spec fn treats_equals_alike<V: Ordered + Plain, G: Owned>(
  gaps: [G],
  values: [V],
  limits: Limits<V, G>,
) -> Bool {
  gaps.size == max(values.size - 1, 0) and every at, gap in gaps {
    every equal: V {
      if equal == values[at + 1] {
        limits.fall_from(gap, equal) == limits.fall_from(gap, values[at + 1])
      }
    }
  }
}

// A whole list, and what the two sweeps make of it.
pub spec data Whole<V, G> {
  items: List<Item<V>>,
  gaps: List<G>,
  risen: List<V>,
  values: List<V>,
  causes: List<Size>,
  phases: List<Phase>,
}

// This is rules.is_exact, for a plan's limits. They're given what each gap brought, and answer none
// if they're bad.
pub spec fn Whole.is_exact<V: Ordered + Plain, G: Owned>(self, limits: Limits<V, G>) -> Bool {
  last = @items.size - 1
  rules.are_passed_on(@items, @risen, @values, @causes)
    and @gaps.size == max(last, 0)
    and (last < 0
      or (identical(@risen[0], @items[0].ceiling) and identical(@values[last], @risen[last])))
    and every at, gap in @gaps {
      (before, after) = (@risen[at], @values[at + 1])
      is_full_step(before, @risen[at + 1], limits.rise_to(gap, before), @items[at + 1].ceiling)
        and is_full_step(after, @values[at], limits.fall_from(gap, after), before)
    }
}
