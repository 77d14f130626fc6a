# lookahead
A conveyor must slow well before a tight bend, and a sound level must dip before a loud peak arrives. This package finds the highest values along a list that respect each item's ceiling, and limits on rising and falling. It also names the distant item that holds each one down.

Add it to your program with `stet add DIR you/lookahead`, where DIR is this folder. Then:

```stet
import you/lookahead { Item }

fn main() {
  items = [9, 9, 9, 9, 1, 9, 9, 9].map(ceiling => Item { ceiling })
  profile = lookahead.highest(items, rise: _ => 3, fall: _ => 2)

  Console.print("{profile.values}")  // [9, 7, 5, 3, 1, 4, 7, 9]
  Console.print("{profile.causes}")  // [0, 4, 4, 4, 4, 4, 4, 7]
  for phase in profile.phases {
    // falling from 0 to 4 for item 4, and then rising from 4 to 7 for item 4
    Console.print("{phase.direction} from {phase.first} to {phase.last} for item {phase.cause}")
  }
}
```

demo/main.stet plans a conveyor's speeds, and handles a floor that can't be met. Run it with `stet build demo/main.stet -o tmp/demo && tmp/demo`.

## The two calls
Each takes a list of `Item { ceiling, floor }`, where the floor is optional. Items are numbered from 0, and gap n lies between item n and item n + 1. The limits say nothing about what happens inside a gap. To start or end at a given value, make it that item's ceiling and its floor.

**`highest(items, rise, fall)`** is for Int, F64 and F32. The value may go up by `rise(gap)` across a gap, or down by `fall(gap)`. Use infinity or the largest Int for no limit, or for no ceiling. With floats, the most that a step can reach is `value + amount`, rounded as usual. That adds up along a ramp, and matters if the amount is tiny beside the value. An F32 level at -96 climbs by 0.0000076 a step for an amount of 0.000004, and never moves for 0.000003. Use F64 for a slow ramp, or Int for exact steps.

**`highest_by(items, rise_to, fall_from)`** is for limits that depend on the value, and takes any plain type that has an order, such as a Decimal or a Duration.
- `rise_to(gap, before)` is the most that the value may be after the gap, given the value before it.
- `fall_from(gap, after)` is the most that it may be before the gap, given the value after it.

For a speed, each is `(speed * speed + 2.0 * rate * distance).sqrt()`, at the rate of speeding up or of braking. **You promise that neither returns less for a higher value,** from the lowest value that you care about up to the item's ceiling. That isn't checked. If you break it, the profile still obeys every limit, but there may be a higher one, or one that meets a floor that was refused.

Both take time in proportion to the list's length. Ten million items take about 0.15 s (bench/main.stet), or 0.5 s if every gap is a phase of its own.

## What you get
| Field | What it holds |
|-|-|
| `values` | The highest value that each item can have. |
| `causes` | For each item, the item whose ceiling holds it down. That's the item itself if it's at its ceiling, or else the nearest item that's at its own, on the side that holds it down. If both sides do, it's the one before. |
| `phases` | The stretches in which the value is `:rising`, `:holding` or `:falling`, each from the item `first` to the item `last`, with a `cause`. Neighbors share an item. A list of one item has none. |

So a cause is always at its own ceiling, though a nearer ceiling may hold the value just as low. That happens when two different values reach equally far, through rounding or a limit that's flat. With ceilings of 1.2, 0.8 and 0.7, and falls of 0.2 and 0.1, item 1 is held to 0.7 + 0.1, which is just under 0.8. Adding 0.2 to either gives exactly 1.0, and item 0's cause is item 2.

A rising phase's cause is the ceiling that it's climbing away from, and a falling phase's is the one that it's falling for. Where that changes, a new phase starts. A holding phase lasts as long as the value stays the same. Its cause is its first item that's at its own ceiling, or if there's none, the cause of its first item.

Otherwise the call fails with a `Problem`, which prints as a sentence.

| Problem | When |
|-|-|
| `:unmet_floors(conflicts)` | Some floors can't be met. Each has a `Conflict` with the `item`, its `floor`, the `highest` that it can be, and the `cause` whose `ceiling` is responsible. |
| `:bad_rise(gap)`, `:bad_fall(gap)` | An amount is negative or NaN. For `highest_by`, a function returned NaN, even as part of a tuple or record, or less than it was given. |
| `:not_a_number(item)` | A ceiling or a floor is NaN. |

`highest_by` asks each function about one value at each gap, and what it would return for any other can't get the call refused. `fall_from` is given the later item's final value. `rise_to` is given the most that the earlier item can rise to under its own ceiling and those before it, which may be more than it ends up with. So if your formula drops below the value above some top speed, return `max(value, formula)`.

## What's proved
These are proved for lists of Int, F64 and F32, of any length, with any limits (rules.stet and proved.stet). For `highest_by` they're also proved for pairs of an Int and an F64.
- No value is above its ceiling or under its floor, and no step breaks a limit on rising or falling.
- No valid profile is higher at any item.
- The ceiling that's named as a value's cause would hold it that low even without the other ceilings.
- In a tie, the cause is the item described above.
- A report of unmet floors lists all the floors that can't be met and no others, once each and in order. Each names a ceiling that's enough to rule it out, and ties go as they do for a value's cause.
- A NaN bound or a bad amount is always refused, and before any unmet floor. So is a function that's bad at the one value described above. Nothing else is refused as bad input.
- `highest` succeeds whenever its input is good and some profile meets every floor.
- The phases cover every gap once, in order, and each is as long as it can be. Every step goes the way that its phase says, and a phase's cause holds down the lower end of each of its steps, or in a hold, is the item described above.
- Each call ends, and never panics, as long as that's true of your functions and there's enough memory.

The proofs stop at these points.
- For `highest_by`, the second and third, and that a reported floor can't be met, rest on your promise above. Nothing checks that promise, even at run time.
- A float's step is measured by the rounded `value + amount`, so it can pass the amount by a rounding error, which at worst doubles it. A sum that overflows is infinity. An Int's is exact.
- "Any limits" means tables that could hold any answers, which stand in for your functions. Whether your formula is right is up to you.

## What's only tested
The tests compare the package with a search through every profile of short lists, and with a formula on longer lists of Int, F64 and F32. Only they cover these.
- Other types of value, of which they try Duration and Decimal.
- The messages.
- That your functions are asked about no other gap or value.
- That the time stays in proportion to the list's length. test/importer.sh adds the package to a fresh program, and fails if lists of ten million items take minutes.
