# lookahead
A conveyor must slow well before a tight bend, and a sound level must dip before a loud peak arrives. This package finds the highest values along a list that respect each item's ceiling, and limits on rising and falling. It also names the distant item that holds each one down.

Add it to your program with `stet add DIR you/lookahead`, where DIR is this folder. Then:

```stet
import you/lookahead { Item }

fn main() {
  items = [9, 9, 9, 9, 1, 9, 9, 9].map(ceiling => Item { ceiling })
  profile = lookahead.highest(items, rise: _ => 3, fall: _ => 2)

  Console.print("{profile.values}")  // [9, 7, 5, 3, 1, 4, 7, 9]
  Console.print("{profile.causes}")  // [0, 4, 4, 4, 4, 4, 4, 7]
  for phase in profile.phases {
    // falling from 0 to 4 for item 4, and then rising from 4 to 7 for item 4
    Console.print("{phase.direction} from {phase.first} to {phase.last} for item {phase.cause}")
  }
}
```

demo/main.stet plans a conveyor's speeds, and handles a floor that can't be met. Run it with `stet build demo/main.stet -o tmp/demo && tmp/demo`.

If your list is still arriving, use a [running plan](#a-running-plan).

## The two calls
Each takes a list of `Item { ceiling, floor }`, where the floor is optional. Items are numbered from 0, and gap n lies between item n and item n + 1. The limits say nothing about what happens inside a gap. To start or end at a given value, make it that item's ceiling and its floor.

**`highest(items, rise, fall)`** is for Int, F64 and F32. The value may go up by `rise(gap)` across a gap, or down by `fall(gap)`. Use infinity or the largest Int for no limit, or for no ceiling. With floats, the most that a step can reach is `value + amount`, rounded as usual. That adds up along a ramp, and matters if the amount is tiny beside the value. An F32 level at -96 climbs by 0.0000076 a step for an amount of 0.000004, and never moves for 0.000003. Use F64 for a slow ramp, or Int for exact steps. Floats are compared exactly, so a floor that's missed by a rounding error is unmet.

**`highest_by(items, rise_to, fall_from)`** is for limits that depend on the value, and takes any plain type that has an order, such as a Decimal or a Duration.
- `rise_to(gap, before)` is the most that the value may be after the gap, given the value before it.
- `fall_from(gap, after)` is the most that it may be before the gap, given the value after it.

For a speed, each is `(speed * speed + 2.0 * rate * distance).sqrt()`, at the rate of speeding up or of braking. **You promise that neither returns less for a higher value,** from the lowest value that you care about up to the item's ceiling. That isn't checked. If you break it, the profile still obeys every limit, but there may be a higher one, or one that meets a floor that was refused.

Both take time in proportion to the list's length. Ten million items take about 0.15 s (bench/main.stet), or 0.5 s if every gap is a phase of its own.

## What you get
| Field | What it holds |
|-|-|
| `values` | The highest value that each item can have. |
| `causes` | For each item, the item whose ceiling holds it down. That's the item itself if it's at its ceiling, or else the nearest item that's at its own, on the side that holds it down. If both sides do, it's the one before. |
| `phases` | The stretches in which the value is `:rising`, `:holding` or `:falling`, each from the item `first` to the item `last`, with a `cause`. Neighbors share an item. A list of one item has none. |

So a cause is always at its own ceiling, though a nearer ceiling may hold the value just as low. That happens when two different values reach equally far, through rounding or a limit that's flat. With ceilings of 1.2, 0.8 and 0.7, and falls of 0.2 and 0.1, item 1 is held to 0.7 + 0.1, which is just under 0.8. Adding 0.2 to either gives exactly 1.0, and item 0's cause is item 2.

A rising phase's cause is the ceiling that it's climbing away from, and a falling phase's is the one that it's falling for. Where that changes, a new phase starts. A holding phase lasts as long as the value stays the same. Its cause is its first item that's at its own ceiling, or if there's none, the cause of its first item.

Otherwise the call fails with a `Problem`, which prints as a sentence.

| Problem | When |
|-|-|
| `:unmet_floors(conflicts)` | Some floors can't be met. Each has a `Conflict` with the `item`, its `floor`, the `highest` that it can be, and the `cause` whose `ceiling` is responsible. |
| `:bad_rise(gap)`, `:bad_fall(gap)` | An amount is negative or NaN. For `highest_by`, a function returned NaN, even as part of a tuple or record, or less than it was given. |
| `:not_a_number(item)` | A ceiling or a floor is NaN. |

`highest_by` asks each function about one value at each gap, and what it would return for any other can't get the call refused. `fall_from` is given the later item's final value. `rise_to` is given the most that the earlier item can rise to under its own ceiling and those before it, which may be more than it ends up with. So if your formula drops below the value above some top speed, return `max(value, formula)`.

## A running plan
A live sound or a queue of moves never has its whole list, and planning it in separate blocks breaks limits at the joins. A running plan accepts items as they arrive, and hands out each answer once it's certain. The answers are exactly those of the whole list.

```stet
import you/lookahead { Amounts, Batch, Item }

fn play(batch: Batch<Int>) {
  for answer in batch.answers {
    match answer {
      :settled(it) => Console.print("item {it.item} is {it.value}, for item {it.cause}")
      :conflict(conflict) => Console.print("{conflict}")
    }
  }

  for phase in batch.phases {
    Console.print("{phase.direction.name} from {phase.first} to {phase.last}")
  }
}

fn main() {
  var plan = lookahead.start_plan(lowest: 0)
  for ceiling in [4, 4, 4, 4, 0] {
    plan.add(Item { ceiling }, Amounts { rise: 2, fall: 2 })
    play(plan.take_settled())
    Console.print("({plan.waiting()} waiting)")
  }

  play(plan.finish())
}
```

It prints:

```text
(1 waiting)
(2 waiting)
item 0 is 4, for item 0
(2 waiting)
item 1 is 4, for item 1
(2 waiting)
item 2 is 4, for item 2
item 3 is 2, for item 4
item 4 is 0, for item 4
holding from 0 to 2
(0 waiting)
falling from 2 to 4
```

| Call | What it does |
|-|-|
| `start_plan(lowest)` | Starts a `Plan<V, Amounts<V>>`, where V is Int, F64 or F32. Each gap brings its `Amounts { rise, fall }`, which work as they do for `highest`. |
| `start_plan_by(lowest, rise_to, fall_from)` | Starts a `Plan<V, G>`, for any V that `highest_by` takes. Each gap brings a G, which is whatever your functions need, and they're given that in place of its number. |
| `plan.add(item, gap)` | Adds an item, and the gap **before** it. The first item needs none, and one that it brings is ignored. Items and gaps are numbered from the plan's start. |
| `plan.lower_ceiling(item, ceiling)` | [Lowers the ceiling](#lowering-a-ceiling) of an item that's still waiting. |
| `plan.take_settled()` | Hands out the items whose value and cause no later item could change, each once and in order. A phase comes whole, along with the first item beyond its last. |
| `plan.waiting()` | Counts the items that haven't been handed out. |
| `plan.finish()` | Ends the list, and hands out all the items and phases that are left. |

An item whose floor can't be met is handed out as a `Conflict`, in place of its value. The plan goes on, and all else is as if that floor weren't there.

**The lowest ceiling sets the wait.** `lowest` is the lowest ceiling that any item will have, such as 0 for speeds. The plan assumes that such a ceiling could come next, after a gap that allows no fall at all. So an item waits until there's room to fall from its value to `lowest` across the gaps that have arrived after it, or until a later item is settled. With a lowest of -12 dB and a fall of 0.5 dB a sample, a level of 0 dB waits for 24 samples, and with a lowest of -96 dB it waits for 192. Declare it as high as you truly can. If it's minus infinity or the least Int, items may wait until the finish, as they may while the gaps allow no fall. **A ratio never falls to 0,** so with a limit such as `gain * 1.01` and a lowest of 0, items may wait until the finish too. Declare a small gain, such as 0.001, instead.

A plan keeps its functions, so they have to be named ones and not closures. To fix some of their arguments, write `faster(_, _, rate)`. For speeds:

```stet
import you/lookahead { Item }

fn faster(distance: F64, speed: F64, rate: F64) -> F64 {
  (speed * speed + 2.0 * rate * distance).sqrt()
}

fn main() {
  var plan = lookahead.start_plan_by(0.0, faster(_, _, 0.5), faster(_, _, 0.25))
  plan.add(Item { ceiling: 0.0 })
  plan.add(Item { ceiling: 5.0 }, 16.0)
  plan.add(Item { ceiling: 5.0 }, 32.0)
  Console.print("{plan.take_settled().answers.size} settled, and {plan.waiting()} waiting")
}
```

```text
2 settled, and 1 waiting
```

They may be asked, repeatedly, about any value from `lowest` up to the item's ceiling, and your promise has to hold for all of those. It includes giving equal answers for equal values, such as 0.0 and -0.0. If you break it, a take or the finish may fail, but never hands out a step that breaks a limit.

**A bad gap is refused while you can still mend it.** An add asks `fall_from` about two values: `lowest`, and the most that the new item can rise to under its own ceiling and those before it. If either answer is NaN, or less than the value, the add is refused.

**A limit that's bad only for some value in between can still fail a take or the finish.** That call will fail again until something is added or lowered, and may go on failing even then, since no call drops or mends a gap. Rounding is enough to make an answer bad: with a share of 0, `1.0 - (1.0 - gain) * (1.0 - share)` gives just under 0.1 for a gain of 0.1. To guard against that, return the greater of the value and the formula, as in `max(gain, formula)`.

A call that fails leaves the plan as it was, so a refused item uses up no number. Except for `lower_ceiling`, a call fails with a `PlanProblem`, which prints as a sentence.

| PlanProblem | When |
|-|-|
| `:lowest_not_a_number` | The lowest ceiling is NaN. |
| `:not_a_number(item)`, `:under_lowest(item)` | A ceiling or a floor is NaN, or a ceiling is under the lowest. |
| `:missing_gap(gap)` | An item after the first came without its gap. |
| `:bad_rise(gap)`, `:bad_fall(gap)` | An amount is negative or NaN, or a function returned NaN or less than it was given. |
| `:broken_promise(gap)` | The value before this gap was handed out, and can't fall in time after all. `fall_from` gave less for a higher value, there or at a later gap. |
| `:finished` | An item was added after the finish. |

Adding takes constant time on average, and the plan's memory goes with the number of items waiting. A take may look at all of those, so if many wait, take once for each block and not for each item. But if no ceiling has been lowered since the last take, and no gap added since then allows any fall to `lowest` from above it, a take's time goes with just the new items and those that it hands out. That's the case with a lowest of minus infinity and finite falls, or of 0 and ratios. Ten million items in blocks of 256 take about 0.2 s (bench/main.stet).

**A program that says `must not panic` can't be released if it adds to a plan.** The plan counts its items, and nothing proves that a program stops before that count overflows. Say `must only panic explicitly` instead, which lets a count keep its guard.

### Lowering a ceiling
A sensor may see a jam after its item has been queued. `plan.lower_ceiling(item, ceiling)` gives a waiting item a new ceiling, and the plan goes on as if it had been added with that one. It works for both kinds of limit, and hands out nothing itself.

```stet
import you/lookahead { Amounts, Item }

fn main() {
  var plan = lookahead.start_plan(lowest: 0)
  for _ in 0..6 { plan.add(Item { ceiling: 6 }, Amounts { rise: 2, fall: 2 }) }
  _ = plan.take_settled()  // Items 0, 1 and 2 go out at 6.

  plan.lower_ceiling(5, 1)
  plan.lower_ceiling(3, 1) catch problem { Console.print("{problem}") }

  for answer in plan.finish().answers {
    if answer is :settled(it) { Console.print("item {it.item} is {it.value}, for item {it.cause}") }
  }
}
```

```text
a value that was handed out can't fall to the new ceiling for item 3 in time
item 3 is 5, for item 5
item 4 is 3, for item 5
item 5 is 1, for item 5
```

A ceiling only goes down, so one that's no lower than the item's present ceiling is accepted and changes nothing. One that's under the item's floor is accepted too, and the item is later handed out as a conflict.

**A new ceiling can come too late.** What has been handed out can't be changed, and it only left room to fall to `lowest` by the last item that had been added. Above, item 2 is out at 6, so item 3 can't go under 4. A lower ceiling is refused, and **the item keeps its old one**, so be ready to try a higher ceiling or a later item, or to stop some other way. Given your promise, it's never too late for the last item added, while it waits. For more room at the others, take later.

A refusal leaves the plan as it was. It's a `LowerProblem`, which prints as a sentence.

| LowerProblem | When |
|-|-|
| `:finished` | The plan has finished. |
| `:not_added(item)`, `:handed_out(item)` | The item isn't waiting. |
| `:not_a_number(item)`, `:under_lowest(item)` | The new ceiling is NaN, or under the lowest. |
| `:too_late(item)` | The last value that was handed out can't fall to the new ceiling by this item. |
| `:bad_rise(gap)`, `:bad_fall(gap)` | This item or a later one would have been refused for this gap, had the item come with the new ceiling. Or `fall_from` gave a bad answer on the way down to it, from the last value that was handed out. |

The call's time goes with the ramps down to the item and up from it, however many other items wait. Lowering each of a million items from 100 to 50, in steps of 1, takes about 0.3 s. Where the gaps allow no rise, the ramp up takes in every later item that the new ceiling holds down, so lower such a stretch from its last item to its first.

## What's proved
The proofs cover Int, F64 and F32, with any limits and lists of any length. For `highest_by` and `start_plan_by` they also cover pairs of an Int and an F64.

If you give your own functions, a rule marked † holds only if you keep your promise that neither returns less for a higher value. The package doesn't check that promise. Fixed amounts always keep it.

**For a whole list** (rules.stet and proved.stet):
- No value is above its ceiling or under its floor, and no step breaks a limit on rising or falling.
- No valid profile is higher at any item. †
- The ceiling that's named as a value's cause would hold it that low even without the other ceilings. †
- If several ceilings hold a value equally low, its cause is the one that [What you get](#what-you-get) describes.
- A report of unmet floors has every floor that the values would miss, once each and in order. Each has the cause that its value would have had.
- No valid profile meets a floor that's reported, and the ceiling that's named is enough to rule it out. †
- A NaN ceiling or floor, a bad amount, or a bad answer from your function is always refused, ahead of any unmet floor. Nothing else is refused as bad input.
- `highest` succeeds whenever its input is good and some profile meets every floor.
- The phases cover every gap once, in order, and each is as long as it can be. Each has the direction and the cause that [What you get](#what-you-get) describes.

**For a running plan,** after any calls in any order (plan_rules.stet and proved_plan.stet):
- A new plan is empty, and accepts any first item that's good. It keeps the `lowest` that you gave it, which is only refused if it's NaN.
- Items are handed out once each and in order, and a finish that succeeds leaves none.
- No value is above its ceiling or under its floor, and no step breaks a limit, even between two takes.
- Whatever is added or lowered later, the values, causes and phases are those of the whole list. † That means what `highest` or `highest_by` gives, if it succeeds, with the ceilings as lowered and the floors left out.
- An item is a conflict just if its value in the whole list is under its floor, and the conflict has the whole list's details. †
- Each phase comes with the first item beyond its last, or at the finish. †
- A take leaves an item waiting only if a later item could still become its cause. † The lowest ceiling would, if it came next after a gap that allows no fall. Here the promise includes equal answers for equal values.
- An add is refused just when the table of `PlanProblem`s says so.
- After any add or new ceiling, `fall_from` gives good answers at the gap before each waiting item, for `lowest` and for the most that the item can rise to.
- A take or the finish fails only with `:bad_fall`, for a gap where your function really is bad, or with `:broken_promise`. The second can't happen if the whole list would be accepted. †
- Once a new ceiling has been accepted, its item is never handed out above it. One that's no lower than the present one changes nothing.
- A new ceiling is always refused after the finish, for an item that isn't waiting, or if it's NaN or under the lowest. Each refusal names a real fault.
- `:too_late` means that the limits leave no way down from the last value handed out to the new ceiling. †
- A call that fails changes nothing.

**For both,** each call ends and never panics, as long as that's true of your functions and there's enough memory. For a plan, that's proved for up to 2^48 calls.

The proofs stop at these points.
- A plan that has failed may never recover. If `fall_from` is bad only for a value between the two that an add asks about, every take and the finish may fail.
- A float's step is measured by the rounded `value + amount`, so it can pass the amount by a rounding error, which at worst doubles it. A sum that overflows is infinity. An Int's is exact.
- The proofs allow for any answers from your functions. Whether your formula is right is up to you.

## What's only tested
The tests compare the package with a search through every profile of short lists, and with a formula on longer lists of Int, F64 and F32. Only they cover these.
- Other types of value, of which they try Duration and Decimal.
- The messages.
- That your functions are asked about no other gap or value.
- That the time stays in proportion to the list's length. test/importer.sh adds the package to a fresh program, and fails if lists of ten million items take minutes.
- That it's never too late to lower the last item added, and just which bad answers from your functions fail `lower_ceiling`.
- That a take or the finish only fails with `:bad_fall` for a value between the two that an add asks about.
- Which of the two declarations about panics a program can be released under.
- A running plan's time. The same script runs a hundred million items through one, lets ten million wait at once, and lowers a million ceilings. test/pace.sh and tests/pace.tests fail if takes or new ceilings slow down while a long queue waits.

A plan is also compared with the whole list after every take, and test/readme.sh runs this page's programs. Its memory was only measured by hand: a hundred million items took the same 14 MB as a million.
