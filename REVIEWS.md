# Reviews

## 2027-01-09, at cb0bec8
**No bug found.** All of this was tried from a fresh program that added the package.
- 40,000 random running plans, with 1.4 million adds, lowerings, takes and finishes, against a separate model that works out each ceiling's reach by itself. Half had small Ints with many ties, under five kinds of limit. Half had F64s with both zeros, infinities and amounts that round away. Every value, cause, phase, conflict, refusal and count of waiting items agreed.
- The least and largest Int, an empty list, a second finish, a copied plan, and wild item numbers. Values of u8, Decimal, Duration, a ranged Int and a record that holds NaN. Gaps that bring a Text or an optional.
- README.md's four programs, the demo, the benchmark, and a release of a program that uses the package. Millions of items, for time.

### For the owner to decide
The tickets or README.md allow each of these, but each could hurt a user. The worst is first.
1. **One bad gap can stop a running plan for good.** Take README.md's plan for speeds. Add a ceiling of 5, and then one of 0 at a distance of `0.3 - (0.1 + 0.2)`, which is just under zero. Both are accepted, and so are three more good items. But every take and the finish fail with `:bad_fall(0)`, and all five items wait. No call drops or mends a gap. Adding the second item at 5 and lowering it to 0 does the same to a plan that could have finished. So does a negative braking rate at one gap. Should an add or a lowering refuse it, or should there be a way to recover?
2. **A jam that's reported too late doesn't slow the conveyor at all.** This is NOTES.md's open question. Add six ceilings of 6 with a rise and a fall of 2, take, and lower item 3 to 1. That's refused with `:too_late(3)`, and item 3 goes out at 6, though 4 was within reach. The refusal doesn't say how low it could go.
3. **While nothing settles, taking in blocks needs time that grows with the square of the length.** Use a lowest of minus infinity (silence in dB), ceilings of 0 and a fall of 0.05, and take after every 256 items. 480,000 items took 6 s, and 2,880,000, which is a minute of sound, took 216 s. Nothing was handed out. The whole list takes under a second.
4. **So does lowering a whole queue.** Lowering each waiting item once took 3 ms for 1,000 items, 0.4 s for 10,000 and 29 s for 50,000. No call lowers a stretch of them.
5. **A broken promise can give a false report, with no warning.** Let `fall_from` give 9 for 0, and otherwise the value plus 1. With ceilings of 9 and 1 and a floor of 9 on the first, `highest_by` says that the floor can't be met, though 9 and then 0 meets it.

Rounding was tried too, and is as the owner decided earlier. An F32 ramp of 0.000004 a step from -96 climbs 7.6 in a million steps, and not 4. An F64 floor of 0.8 is unmet from 0.7 with a rise of 0.1.

### What's called proved
No claim says how a running plan starts. In a copy where a new plan starts out finished, and so refuses every item, all 145 claims were still proved, and it took the tests to catch it. Nor does a claim say that a plan keeps the `lowest` that it was given. README.md's other statements of what's proved match their claims.
