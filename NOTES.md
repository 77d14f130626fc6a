# Notes

## Rules that must always hold
1. No value is above its ceiling, which in a running plan is the lowest that was accepted for its item. A new ceiling that comes too late is refused, and the item keeps its old one, since succeeding with a higher ceiling would hide the danger.
2. No step rises or falls by more than its gap allows, apart from a float's rounding. A gap with no limit allows any step. In a running plan, that goes for a step between two takes too, and even if I break my promise.
3. No profile that obeys the limits is higher at any item, and the item that's named as a value's cause really does hold it down.
4. I never get a value that's under its floor. I'm told of each floor that can't be met and the ceiling responsible, and never of one that can.
5. The phases cover every gap once, in order. Each is as long as it can be, and says truly which way the value goes and why.
6. My input is refused if it's bad, and never for a fault that it doesn't have. So after any accepted add or new ceiling, the limit on falling across the gap before each waiting item gives good answers for the lowest ceiling, and for the most that the item can rise to.
7. Whenever I take from a running plan, and whatever I add or lower later, the values, causes, phases and conflicts that it hands out are exactly those of the whole list with the ceilings of rule 1, given my promise.
8. A take leaves no settled item waiting. An item is settled once no later items could change its value or its cause, even if the next gap allows no fall at all.
9. An add, a new ceiling, a take or a finish that fails changes nothing.
10. Adding takes constant time on average. A new ceiling takes time that goes with the ramps down to that item and up from it, however many other items wait. A take's time and a plan's memory go at most with the number of items waiting. If no ceiling has been lowered since the last take, and no gap added since then allows any fall to the lowest from above it, a take's time goes with just the new items and those that it hands out.

## Other rules
- If the input has several faults, only one is named. A new ceiling that comes too late, and that an add would also have refused, is refused for the gap.
- `highest` asks for each gap's amounts twice. Neither it nor `highest_by` asks about a gap after the last item.
- A step the size of a rounding error counts as a rise or a fall in the phases.
- After the finish, another take or finish succeeds, and hands out nothing.
