// Why a running plan obeys the rules.
part of lookahead

spec fn Plan.can_add(self, item: Item<V>, gap: G?) -> Bool {
  not @is_finished
    and rules.is_number(item)
    and not (item.ceiling < @lowest)
    and if @window.last() is some(before) {
      gap is some(brought)
        and @find_fault(@added - 1, brought) is none
        and plan_rules.lets_hold(before.value, @rise_to(brought, before.value))
    }
}

// The problem is a real fault in this item or its gap.
spec fn Plan.is_refusal(self, problem: PlanProblem, item: Item<V>, gap: G?) -> Bool {
  if @added > 0 and gap is some(brought) and @find_fault(@added - 1, brought) == problem {
    return true
  }

  match problem {
    :finished => @is_finished
    :not_a_number(at) => at == @added and not rules.is_number(item)
    :under_lowest(at) => at == @added and item.ceiling < @lowest
    :missing_gap(at) => at == @added - 1 and gap is none
    :bad_rise(at) => at == @added - 1
      and gap is some(brought)
      and @window.last() is some(before)
      and not plan_rules.lets_hold(before.value, @rise_to(brought, before.value))
    else => false
  }
}

// What has been handed out is safe, and so is the way from there through the window.
internal spec fn Plan.is_safe(self) -> Bool {
  History { items, gaps, answers, .. } = @history
  start = @start()
  @lowest == @lowest
    and items.size == @added
    and gaps.size == max(@added - 1, 0)
    and answers.size == @handed_out
    and @history.is_safe(@rise_to, @fall_from)
    and (if @handed_out > 0 {
      identical(@window[0].value, plan_rules.value_of(answers[start]))
    })
    and (every at, entry in @window {
      entry.value == entry.value
        and @lowest <= entry.value <= items[start + at].ceiling
        and identical(entry.floor, items[start + at].floor)
        and rules.is_number(items[start + at])
    })
    and every at, gap in @gaps {
      identical(gap, gaps[start + at]) and @window[at + 1].value <= @rise_to(gap, @window[at].value)
    }
}

// What the backward sweep has made of the window's first items, once it has crossed the gaps from
// `first` on.
spec fn Plan.is_lowered_from(self, first: Int, entries: [Entry<V>]) -> Bool {
  entries.size <= @window.size and every at, entry in entries {
    if first <= at < entries.size - 1 {
      next = entries[at + 1]
      reach = @fall_from(@gaps[at], next.value)
      plan_rules.lets_hold(next.value, reach)
        and if reach < @window[at].value {
          at >= @first_waiting()
            and identical(entry, Entry { ..next, value: reach, floor: @window[at].floor })
        } else {
          identical(entry, @window[at])
        }
    } else {
      identical(entry, @window[at])
    }
  }
}
