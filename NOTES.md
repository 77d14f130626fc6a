# Notes

## Open questions
- **What should happen when a new ceiling comes too late?** In the ticket's case 2, item 2 has been handed out at 6, and the value can fall by 2 a gap. Lowering item 3 to 1 would take a fall of 5, or a change to item 2. The ticket lists no refusal for that, but accepting it would break rules 2 and 8, or else rule 12. So it's refused, with `:too_late(3)`, and the plan keeps the old ceiling. Any ceiling that can still be reached in time is accepted, which here is 4 or more. Would you rather that the call went as low as it can, and said how low that is?

## Rules that must always hold
1. No value is above its ceiling.
2. No step rises or falls by more than its gap allows, apart from a float's rounding. A gap with no limit allows any step. In a running plan, that goes for a step between two takes too, and even if I break my promise.
3. No profile that obeys the limits is higher at any item.
4. The item that's named as a value's cause really does hold it down.
5. I never get a value that's under its floor. I'm told of each floor that can't be met and the ceiling responsible, and never of one that can.
6. The phases cover every gap once, in order. Each is as long as it can be, and says truly which way the value goes and why.
7. My input is refused if it's bad, and never for a fault that it doesn't have.
8. Whenever I take from a running plan, and whatever I add or lower later, the values, causes, phases and conflicts that it hands out are exactly those of the whole list, given my promise. In that list, each item has the lowest ceiling that was accepted for it.
9. A take leaves no settled item waiting. An item is settled once no later items could change its value or its cause, even if the next gap allows no fall at all.
10. An add, a change of ceiling, a take or a finish that fails leaves the plan as it was.
11. Adding takes constant time on average. The time of a take or a change of ceiling, and a plan's memory, go with the number of items waiting.
12. Once a new ceiling has been accepted, its item is never handed out above it.

## Other rules
- If the input has several faults, only one is named.
- `highest` asks for each gap's amounts twice. Neither it nor `highest_by` asks about a gap after the last item.
- Floats are compared exactly, so a step the size of a rounding error is a rise or a fall.
- A plan that has finished refuses to add or to lower a ceiling, but another take or finish just hands out nothing.
- A new ceiling for an item that has been handed out is refused even if it's no lower than the old one.
