# Reviews

## 2027-01-09, at cb0bec8
**No bug found.** All of this was tried from a fresh program that added the package.
- 40,000 random running plans, with 1.4 million adds, lowerings, takes and finishes, against a separate model that works out each ceiling's reach by itself. Half had small Ints with many ties, under five kinds of limit. Half had F64s with both zeros, infinities and amounts that round away. Every value, cause, phase, conflict, refusal and count of waiting items agreed.
- The least and largest Int, an empty list, a second finish, a copied plan, and wild item numbers. Values of u8, Decimal, Duration, a ranged Int and a record that holds NaN. Gaps that bring a Text or an optional.
- README.md's four programs, the demo, the benchmark, and a release of a program that uses the package. Millions of items, for time.

### For the owner to decide
The tickets or README.md allow each of these, but each could hurt a user. The worst is first.
1. **One bad gap can stop a running plan for good.** Take README.md's plan for speeds. Add a ceiling of 5, and then one of 0 at a distance of `0.3 - (0.1 + 0.2)`, which is just under zero. Both are accepted, and so are three more good items. But every take and the finish fail with `:bad_fall(0)`, and all five items wait. No call drops or mends a gap. Adding the second item at 5 and lowering it to 0 does the same to a plan that could have finished. So does a negative braking rate at one gap. Should an add or a lowering refuse it, or should there be a way to recover?
2. **A jam that's reported too late doesn't slow the conveyor at all.** This is NOTES.md's open question. Add six ceilings of 6 with a rise and a fall of 2, take, and lower item 3 to 1. That's refused with `:too_late(3)`, and item 3 goes out at 6, though 4 was within reach. The refusal doesn't say how low it could go.
3. **While nothing settles, taking in blocks needs time that grows with the square of the length.** Use a lowest of minus infinity (silence in dB), ceilings of 0 and a fall of 0.05, and take after every 256 items. 480,000 items took 6 s, and 2,880,000, which is a minute of sound, took 216 s. Nothing was handed out. The whole list takes under a second.
4. **So does lowering a whole queue.** Lowering each waiting item once took 3 ms for 1,000 items, 0.4 s for 10,000 and 29 s for 50,000. No call lowers a stretch of them.
5. **A broken promise can give a false report, with no warning.** Let `fall_from` give 9 for 0, and otherwise the value plus 1. With ceilings of 9 and 1 and a floor of 9 on the first, `highest_by` says that the floor can't be met, though 9 and then 0 meets it.

Rounding was tried too, and is as the owner decided earlier. An F32 ramp of 0.000004 a step from -96 climbs 7.6 in a million steps, and not 4. An F64 floor of 0.8 is unmet from 0.7 with a rise of 0.1.

### What's called proved
No claim says how a running plan starts. In a copy where a new plan starts out finished, and so refuses every item, all 145 claims were still proved, and it took the tests to catch it. Nor does a claim say that a plan keeps the `lowest` that it was given. README.md's other statements of what's proved match their claims.

## 2027-01-09, at b355e13
**No bug found.** This looked where the review above didn't, from fresh projects that added the package.
- Other targets. A library that wraps the package ran 90,000 random plans, built for JavaScript, Wasm and Python. They had Ints around 2^53 and at both ends, and F64s and F32s from the tiniest to infinity. All three builds printed the same, and each plan's values and phases were the whole list's.
- Nine real formulas that rounding could upset, such as a cube root, a trip through decibels, and easing toward full gain. Of 1.8 million plans, every one that finished had the whole list's values, causes and phases, and none failed with `:broken_promise` or `:too_late`. The only failures were of the kind in 1 below.
- Memory and time, with gaps that own lists, millions of refused calls, a table of a million entries bound into the functions, plans kept in a Map or an optional, and 300 plans kept after long waits. Nothing leaked or slowed. All but the last were also run in a development build.
- The benchmark, beside the versions from before each of the last two tickets. The whole list is as fast as it was, and a plan is within about 10%.
- Four tasks that add to, lower and take from one plan. A plan passed through a second package, and `stet prove deps` in the program that used both. Values of Bool, Char, u64, i128, Moment, a distinct F32, an array and a record.

### For the owner to decide
The tickets or README.md allow each of these. The first two are easier ways into 1 and 3 above.
1. **A rounding error can stop a plan for good, even with good data and a formula that's right on paper.** Let both limits be `1.0 - (1.0 - gain) * (1.0 - share)`, with a lowest of 0. Add a ceiling of 1.0, one of 0.1 with a share of 0, and three of 1.0 with shares of 0.5. All are accepted, but every take after the third add and the finish fail with `:bad_fall(0)`, since the formula gives 0.09999999999999998 for 0.1. A trip through decibels also fails at a gap of 0 dB. Returning `max(gain, formula)` avoids it, but README.md only suggests that for a top speed.
2. **A limit that's a ratio, with a lowest of 0, hands out nothing.** Let both limits be `gain * 1.01`, with ceilings of 1.0 and one of 0.25 in every 10,000, and take after every 256. After 2,880,000 items all were still waiting, and it had taken 28 s. With a lowest of 0.001, 695 waited, and it took 0.03 s. That's as the rules say, since no gain can fall to 0 by a ratio. But 0 is the natural lowest for a gain, and README.md's warning doesn't name this case.
3. **A program that says `must not panic` can't be released if it adds to a plan.** Put that line above README.md's first running plan, and `stet release` rejects `plan.add`, for the guard on its count of items. README.md gives the limit of 2^48 calls, but not this effect of it. Its example of `highest` proves under that line, and all four examples do under `must only panic explicitly`.
