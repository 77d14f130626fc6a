// The words in which a running plan's claims are stated. Like rules.stet, none of this is compiled.
import ./lookahead { Answer, Batch, Item, Phase }
import ./rules { is_within, meets_floor }

// All that a plan has accepted, and all that it has handed out.
pub spec data History<V, G> {
  items: List<Item<V>> = [],
  gaps: List<G> = [],
  answers: List<Answer<V>> = [],
  phases: List<Phase> = [],
}

pub spec fn History.adding(self, item: Item<V>, gap: G?) -> History<V, G> {
  gaps = if @items.size > 0 and gap is some(brought) { @gaps + [brought] } else { @gaps }
  History { ..self, items: @items + [item], gaps }
}

pub spec fn History.handing_out(self, batch: Batch<V>) -> History<V, G> {
  History { ..self, answers: @answers + batch.answers, phases: @phases + batch.phases }
}

// A limit's answer is a number, and no less than it was given.
pub spec fn lets_hold<V: Ordered + Plain>(value: V, reach: V) -> Bool {
  reach == reach and value <= reach
}

// The value that an item has, or would have without its floor.
pub spec fn value_of<V: Ordered + Plain>(answer: Answer<V>) -> V {
  match answer {
    :settled(settled) => settled.value
    :conflict(conflict) => conflict.highest
  }
}

// The answer is for this item, is under its ceiling, and is a conflict just if it's under its
// floor.
pub spec fn is_in_bounds<V: Ordered + Plain>(answer: Answer<V>, at: Int, item: Item<V>) -> Bool {
  value_of(answer) <= item.ceiling and match answer {
    :settled(settled) => settled.item == at and meets_floor(item, settled.value)
    :conflict(conflict) => conflict.item == at and not meets_floor(item, conflict.highest)
  }
}

// The items have been handed out once each and in order, within their bounds, and no step breaks a
// limit. It makes no difference which call handed out which.
pub spec fn History.is_safe<V: Ordered + Plain, G: Owned>(
  self,
  rise_to: pure fn(G, V) -> V uses nothing,
  fall_from: pure fn(G, V) -> V uses nothing,
) -> Bool {
  @answers.size <= @items.size
    and @gaps.size == max(@items.size - 1, 0)
    and (every at, answer in @answers { is_in_bounds(answer, at, @items[at]) })
    and every gap in 0..@answers.size - 1 {
      (before, after) = (value_of(@answers[gap]), value_of(@answers[gap + 1]))
      is_within(before, after, rise_to(@gaps[gap], before))
        and is_within(after, before, fall_from(@gaps[gap], after))
    }
}
