# Notes

## Open questions
- **May rounding take a float's step past its limit?** It does today, since a step may reach `value + amount`, rounded as usual. An F32 level at -96 with an amount of 0.000004 climbs 1.9 times as fast as that allows. Rounding each sum down would keep rule 2 exactly, but that level would then never move, and floors that look reachable would be refused, such as 1.0 after a ceiling of 0.3 and a rise of 0.7.
- **May a limit depend on the value as well as the gap?** The spec doesn't say, but a conveyor needs it, since braking over a distance takes off less speed the faster it's going. So there are two calls: one for a fixed amount at each gap, and one for limits that depend on the value. With the second, a highest profile need only exist if a higher value never reaches less far than a lower one. That can't be checked, so it's the caller's promise. Rules 1 and 2 don't rest on it.
- **May a limit force the value to move,** as a negative rise would? The spec says how much a value "may" rise or fall, so holding is always allowed, and such a limit is refused.
- **Should a bad `rise_to` be forgiven at a value that a later ceiling rules out?** It's asked before later ceilings have counted, so it can be refused at a value that the finished profile wouldn't have. With ceilings of 9 and 0, a `rise_to` of `min(v + 3, 5)` is refused, though the mirror image of that call succeeds. That's kept, since the function has broken its stated rule at a value that's under the item's ceiling and within reach of the items before. The alternative is to treat such an answer as "hold", and refuse it only if the item keeps that value. Some faulty functions would then go unnoticed.
- **What is the cause of a phase whose items are held down by different ceilings?** A rise or a fall is split where its cause changes. A hold is kept whole. README.md says which item each names.

## Rules that must always hold
1. No value is above its ceiling.
2. No step rises or falls by more than its gap allows, apart from a float's rounding. A gap with no limit allows any step.
3. No profile that obeys the limits is higher at any item.
4. The item that's named as a value's cause really does hold it down.
5. I never get a profile that's under a floor. I'm told of each floor that can't be met and the ceiling responsible, and never of one that can.
6. The phases cover every gap once, in order. Each is as long as it can be, and says truly which way the value goes and why.
7. My input is refused if it's bad, and never for a fault that it doesn't have.

## Other rules
- If the input has several faults, only one is named.
- `highest` asks for each gap's amounts twice. Neither call asks about a gap after the last item.
- Floats are compared exactly, so a floor that's missed by a rounding error is unmet, and a step of that size is a rise or a fall.
