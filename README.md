# lookahead
A conveyor must slow well before a tight bend, and a sound level must dip before a loud peak arrives. This package finds the highest values along a list that respect each item's ceiling, and limits on rising and falling. It also names the distant item that holds each one down.

## Plan a list
Add the package to your program with `stet add DIR you/lookahead`, where DIR is this folder. Put this in src/main.stet, and run it with `stet run src/main.stet`. It lets the value rise by 3 from one item to the next, or fall by 2.

```stet
import you/lookahead { Item }

fn main() {
  items = [9, 9, 9, 9, 1, 9, 9, 9].map(ceiling => Item { ceiling })
  profile = lookahead.highest(items, rise: _ => 3, fall: _ => 2)

  Console.print("values: {profile.values}")
  Console.print("causes: {profile.causes}")
  for phase in profile.phases {
    Console.print("{phase.direction.name} from {phase.first} to {phase.last}, cause {phase.cause}")
  }
}
```

```text
values: [9, 7, 5, 3, 1, 4, 7, 9]
causes: [0, 4, 4, 4, 4, 4, 4, 7]
falling from 0 to 4, cause 4
rising from 4 to 7, cause 4
```

| Field | What it holds |
|-|-|
| `values` | The highest value that each item can have. |
| `causes` | For each item, the item whose ceiling holds it down. |
| `phases` | The stretches in which the value is `:rising`, `:holding` or `:falling`, each from the item `first` to the item `last`, with a `cause`. Neighbors share an item, and a list of one item has none. |

Items are numbered from 0, and gap n lies between item n and item n + 1. `rise` and `fall` are given a gap's number, and return its amount. The limits say nothing about what happens inside a gap. `highest` takes Ints, F64s or F32s, and infinity or the largest Int means no limit, or no ceiling.

An item may also have a floor, as in `Item { ceiling: 9, floor: 3 }`. If a floor can't be met, the call [fails](#when-a-call-fails), and names the ceiling that's responsible. To start or end at a given value, make it that item's ceiling and its floor.

### Limits that depend on the value
`highest_by(items, rise_to, fall_from)` takes two functions of your own, and any plain type of value that has an order, such as a Decimal or a Duration.
- `rise_to(gap, before)` is the most that the value may be after the gap, given the value before it.
- `fall_from(gap, after)` is the most that it may be before the gap, given the value after it.

For a speed, each is `(speed * speed + 2.0 * rate * distance).sqrt()`, at the rate of speeding up or of braking. **You promise that neither returns less for a higher value.** The package doesn't check [that promise](#your-own-functions).

demo/main.stet plans a conveyor's speeds in this way, and handles a floor that can't be met. Run it from this folder with `stet run demo/main.stet`.

## Plan a list that's still arriving
A live sound or a queue of moves never has its whole list, and planning it in separate blocks breaks limits at the joins. A running plan accepts items as they arrive, and hands out each answer once it's certain. The answers are exactly those of the whole list.

```stet
import you/lookahead { Amounts, Batch, Item }

fn play(batch: Batch<Int>) {
  for answer in batch.answers {
    match answer {
      :settled(it) => Console.print("item {it.item} is {it.value}, for item {it.cause}")
      :conflict(conflict) => Console.print("{conflict}")
    }
  }

  for phase in batch.phases {
    Console.print("{phase.direction.name} from {phase.first} to {phase.last}")
  }
}

fn main() {
  var plan = lookahead.start_plan(lowest: 0)
  for ceiling in [4, 4, 4, 4, 0] {
    plan.add(Item { ceiling }, Amounts { rise: 2, fall: 2 })
    play(plan.take_settled())
    Console.print("({plan.waiting()} waiting)")
  }

  play(plan.finish())
}
```

```text
(1 waiting)
(2 waiting)
item 0 is 4, for item 0
(2 waiting)
item 1 is 4, for item 1
(2 waiting)
item 2 is 4, for item 2
item 3 is 2, for item 4
item 4 is 0, for item 4
holding from 0 to 2
(0 waiting)
falling from 2 to 4
```

| Call | What it does |
|-|-|
| `start_plan(lowest)` | Starts a `Plan<V, Amounts<V>>`, whose values and amounts are like `highest`'s. |
| `start_plan_by(lowest, rise_to, fall_from)` | Starts a `Plan<V, G>`, whose values and functions are like `highest_by`'s. Each gap brings a G, which your functions are given in place of its number. |
| `plan.add(item, gap)` | Adds an item, and the gap **before** it. The first item needs none, and one that it brings is ignored. Numbers count from the plan's start. |
| `plan.lower_ceiling(item, ceiling)` | Lowers the ceiling of an item that's still waiting. |
| `plan.take_settled()` | Hands out the items whose value and cause no later item could change. A phase comes whole, with the first item beyond its last. |
| `plan.waiting()` | Counts the items that haven't been handed out. |
| `plan.finish()` | Ends the list, and hands out all that's left. |

`lowest` is the lowest ceiling that any item will have, such as 0 for speeds. Declare it as high as you truly can, since it sets [how long an item waits](#how-long-an-item-waits). An item whose floor can't be met is handed out as a `Conflict` in place of its value, and the plan goes on as if that floor weren't there.

A plan keeps your functions, so they have to be named ones and not closures. You can still fix some of their arguments, as this plan for speeds does with the rate.

```stet
import you/lookahead { Item }

fn faster(distance: F64, speed: F64, rate: F64) -> F64 {
  (speed * speed + 2.0 * rate * distance).sqrt()
}

fn main() {
  var plan = lookahead.start_plan_by(0.0, faster(_, _, 0.5), faster(_, _, 0.25))
  plan.add(Item { ceiling: 0.0 })
  plan.add(Item { ceiling: 5.0 }, 16.0)
  plan.add(Item { ceiling: 5.0 }, 32.0)
  Console.print("{plan.take_settled().answers.size} settled, and {plan.waiting()} waiting")
}
```

```text
2 settled, and 1 waiting
```

### Lowering a ceiling
A sensor may see a jam after its item has been queued. With either kind of limit, `lower_ceiling` lets the plan go on as if the item had been added with its new ceiling. It hands out nothing itself.

```stet
import you/lookahead { Amounts, Item }

fn main() {
  var plan = lookahead.start_plan(lowest: 0)
  for _ in 0..6 { plan.add(Item { ceiling: 6 }, Amounts { rise: 2, fall: 2 }) }
  _ = plan.take_settled()  // Items 0, 1 and 2 go out at 6.

  plan.lower_ceiling(5, 1)
  plan.lower_ceiling(3, 1) catch problem { Console.print("{problem}") }

  for answer in plan.finish().answers {
    if answer is :settled(it) { Console.print("item {it.item} is {it.value}, for item {it.cause}") }
  }
}
```

```text
a value that was handed out can't fall to the new ceiling for item 3 in time
item 3 is 5, for item 5
item 4 is 3, for item 5
item 5 is 1, for item 5
```

**A new ceiling can come too late,** since what has been handed out can't be changed, and only left room to fall to `lowest` by the last item that had been added. Here item 2 is out at 6, so item 3 can't go under 4. A lower ceiling is refused, and **the item keeps its old one**, so be ready to try a higher ceiling or a later item, or to stop some other way. Given your promise, it's never too late for the last item added, while it waits. For more room at the others, take later.

A ceiling that's no lower than the present one is accepted, and changes nothing. One that's under the item's floor is accepted too, and the item comes out as a conflict.

## When a call fails
The calls for a whole list fail with a `Problem`, `lower_ceiling` with a `LowerProblem`, and a plan's other calls with a `PlanProblem`. Each prints as a sentence. A call that fails leaves its plan as it was, so a refused item uses up no number.

| Case | From | When |
|-|-|-|
| `:unmet_floors(conflicts)` | A whole list | Some floors can't be met. Each `Conflict` has the `item`, its `floor`, the `highest` that it can be, and the `cause` whose `ceiling` is responsible. |
| `:not_a_number(item)` | A whole list, an add or a new ceiling | A ceiling or a floor is NaN. |
| `:bad_rise(gap)`, `:bad_fall(gap)` | A whole list, an add or a new ceiling | An amount is negative or NaN, or your function gave [a bad answer](#your-own-functions). A take or the finish can fail with `:bad_fall` too. |
| `:lowest_not_a_number` | Starting a plan | `lowest` is NaN. |
| `:under_lowest(item)` | An add or a new ceiling | The ceiling is under `lowest`. |
| `:finished` | An add or a new ceiling | The plan has finished. |
| `:missing_gap(gap)` | An add | An item after the first came without its gap. |
| `:not_added(item)`, `:handed_out(item)` | A new ceiling | The item isn't waiting. |
| `:too_late(item)` | A new ceiling | The last value that was handed out can't fall to it in time. |
| `:broken_promise(gap)` | A take or the finish | The value before this gap was handed out, and can't fall in time after all. `fall_from` gave less for a higher value, there or at a later gap. |

## Fine points
### Which item is the cause
An item that's at its ceiling is its own cause. Otherwise its cause is the nearest item that's at its own, on the side that holds it down. If both sides do, it's the one before.

A nearer ceiling may hold the value just as low, if rounding or a flat limit lets two values reach equally far. With ceilings of 1.2, 0.8 and 0.7, and falls of 0.2 and 0.1, item 1 is held to just under 0.8. Adding 0.2 to either gives exactly 1.0, and item 0's cause is item 2.

A rising phase's cause is the ceiling that it's climbing away from, and a falling phase's is the one that it's falling for. Where that changes, a new phase starts. A holding phase lasts as long as the value stays the same. Its cause is its first item that's at its own ceiling, or if there's none, the cause of its first item.

### Floats
The most that a step can reach is `value + amount`, rounded as usual. So it can pass the amount by a rounding error, which at worst doubles it, and a sum that overflows is infinity. The error adds up along a ramp, and matters if the amount is tiny beside the value. An F32 level at -96 climbs by 0.0000076 a step for an amount of 0.000004, and never moves for 0.000003. Use F64 for a slow ramp, or Int for exact steps.

Floats are compared exactly, so a floor that's missed by a rounding error is unmet.

### Your own functions
**Your promise** has to hold from the lowest value that you care about, which in a plan is `lowest`, up to the item's ceiling. For a plan, it includes giving equal answers for equal values, such as 0.0 and -0.0. If you break it, no step that you get breaks a limit. But there may be a higher profile, or one that meets a floor that was refused, and a take or the finish may fail.

**An answer is bad** if it's less than the value that was given, or is NaN, even as part of a tuple or a record. A formula may drop under the value above some top speed, or just by rounding: with a share of 0, `1.0 - (1.0 - gain) * (1.0 - share)` gives just under 0.1 for a gain of 0.1. To guard against both, return `max(value, formula)`.

`highest_by` asks each function about one value at each gap, so no other can get the call refused. `fall_from` is given the later item's final value. `rise_to` is given the most that the earlier item can rise to under its own ceiling and those before it, which may be more than it ends up with.

A plan may ask, repeatedly, about any value from `lowest` up to the item's ceiling. It tries to refuse a bad gap while you can still mend it.
- An add asks `rise_to` as `highest_by` does. It asks `fall_from` about `lowest`, and about the most that the new item can rise to.
- A new ceiling is refused if its item or a later one would have been, had the item come with that ceiling. It's also refused if `fall_from` gives a bad answer on the way down to it from the last value handed out.
- **A limit that's bad only for a value in between can still fail a take or the finish.** That call fails again until something is added or lowered, and the plan may never recover, since no call drops or mends a gap.

### How long an item waits
A plan assumes that a ceiling of `lowest` could come next, after a gap that allows no fall at all. So an item waits until there's room to fall from its value to `lowest` across the gaps that have arrived after it, or until a later item is settled. With a fall of 0.5 dB a sample, a level of 0 dB waits for 24 samples if the lowest is -12 dB, and for 192 if it's -96 dB.

Items may wait until the finish if `lowest` is minus infinity or the least Int, or while the gaps allow no fall. **A ratio never falls to 0,** so they may also with a limit such as `gain * 1.01` and a lowest of 0. Declare a small gain, such as 0.001, instead.

### Time and memory
- A whole list takes time in proportion to its length. Ten million items take about 0.15 s (bench/main.stet), or 0.5 s if every gap is a phase of its own.
- An add takes constant time on average, and a plan's memory goes with the number of items waiting. Ten million items, taken in blocks of 256, need about 0.2 s.
- A take may look at every item that waits, so if many do, take once for each block and not for each item. But if no ceiling has been lowered since the last take, and no gap added since then allows any fall to `lowest` from above it, its time goes with just the new items and those that it hands out. That's the case with a lowest of minus infinity and finite falls, or of 0 and ratios.
- A new ceiling's time goes with the ramps down to its item and up from it, however many other items wait. Lowering each of a million items from 100 to 50, with limits of 1, takes about 0.3 s. Where the gaps allow no rise, the ramp up takes in every later item that the new ceiling holds down, so lower such a stretch from its last item to its first.

### Panics
**A program that says `must not panic` can't be released if it adds to a plan,** since nothing proves that it stops before the plan's count of items overflows. Say `must only panic explicitly` instead.

## What's proved
The proofs cover Int, F64 and F32, with any limits and lists of any length. With your own functions, they also cover pairs of an Int and an F64. They allow for any answers from those functions, so whether your formula is right is up to you. A rule marked † holds only if you keep [your promise](#your-own-functions), which fixed amounts always do.

**For a whole list** (rules.stet and proved.stet):
- No value is above its ceiling or under its floor, and no step breaks a limit. A float's step is measured by [its rounded sum](#floats).
- No valid profile is higher at any item, and a value's cause would hold it that low even without the other ceilings. †
- Causes and phases are [as described](#which-item-is-the-cause). The phases cover every gap once, in order, and each is as long as it can be.
- A report of unmet floors has every floor that the values would miss, once each and in order, with the cause that its value would have had.
- No valid profile meets a floor that's reported, and the ceiling that's named is enough to rule it out. †
- A NaN ceiling or floor, a bad amount or a bad answer is always refused, ahead of any unmet floor. Nothing else is refused as bad input.
- `highest` succeeds whenever its input is good and some profile meets every floor.

**For a running plan,** after any calls in any order (plan_promises.stet and proved_plan.stet):
- A new plan is empty, and accepts any first item that's good. It keeps your limits and your `lowest`, which is only refused if it's NaN.
- Items are handed out once each and in order, and a finish that succeeds leaves none.
- No value is under its floor, or above any ceiling that was accepted for it. No step breaks a limit, even between two takes.
- Whatever is added or lowered later, the values, causes and phases are those of the whole list. † That means what `highest` or `highest_by` gives, if it succeeds, with the ceilings as lowered and the floors left out.
- An item is a conflict just if its value in the whole list is under its floor, and the conflict has the whole list's details. †
- Each phase comes with the first item beyond its last, or at the finish. †
- A take leaves an item waiting only if a later item could still become its cause. †
- An add is refused just when [the table](#when-a-call-fails) says so.
- After any add or new ceiling, `fall_from` gives good answers at the gap before each waiting item, for `lowest` and for the most that the item can rise to.
- A take or the finish fails only with `:bad_fall`, for a gap where your function really is bad, or with `:broken_promise`. The second can't happen if the whole list would be accepted. †
- A new ceiling is always refused after the finish, for an item that isn't waiting, or if it's NaN or under the lowest. Each refusal names a real fault.
- `:too_late` means that the limits leave no way down from the last value handed out to the new ceiling. †
- A call that fails changes nothing, and nor does a new ceiling that's no lower than the present one.

**For both,** each call ends and never panics, as long as that's true of your functions and there's enough memory. For a plan, that's proved for up to 2^48 calls.

## What's only tested
The tests compare the package with a search through every profile of short lists, and with a formula on longer ones. They compare a plan with the whole list after every take, and test/readme.sh checks what this page's programs print. Only tests cover these points.
- Other types of value work. The tests try Duration and Decimal.
- The messages are right.
- Your functions are asked about no other gap or value.
- It's never too late to lower the last item added, and `lower_ceiling` fails for just the bad answers that are described above.
- A take or the finish only fails with `:bad_fall` for a value between the two that an add asks about.
- A program can be released under one declaration about panics, and not under the other.
- Time grows as described. test/importer.sh fails if a fresh program takes minutes over lists of ten million items, a plan of a hundred million, ten million waiting at once or a million new ceilings. test/pace.sh and tests/pace.tests fail if takes or new ceilings slow down while a long queue waits.

A plan's memory was only measured by hand. A hundred million items took the same 14 MB as a million.
