# Notes

## Open questions about the spec
None.

## Rules that must always hold
1. Gas is allotted in whole valve steps, and never totals more than the compressors can give.
2. A well is either shut, with no gas and no flow, or gets more than its minimum injection and no more than its maximum.
3. Every open well is at a stable flowing point: its reservoir supplies what its tubing lifts against the back pressure of all the other wells, and it comes back if its rate is disturbed, alone or together with others.
4. No plan exceeds the water handling limit, and nor does any stage of a cutback.
5. A cutback only turns valves down, each at most once, and ends within what the remaining compressors can give. Every stage turns a valve, and only the last may turn several.
6. With 5,000 combinations of settings or fewer, the plan has the most oil that those rules allow, and so does the end of each cutback. README.md says how they're counted. With more, each has the most oil that the search can find.

## Other rules that a user would notice
- A well's minimum injection itself isn't allowed: with a minimum of 20,000 Sm3/d and steps of 5,000, it gets 25,000 or more. A well with no gas is therefore always shut, even one that could flow by itself.
- A well counts as stable if its wellhead pressure is within 0.05 bar of its pipeline's, and a rate 5% lower would leave it pressure to spare while one 5% higher would leave it short. That has to hold both with the back pressure fixed and with the pipeline's response to that well.
- Two or more wells on shared pipelines count as stable together if one more bar of back pressure would slow them so little that no pipeline's pressure rose by another bar. The slopes are taken over 5% each way. A well whose slowing eases a pipeline earns no credit, so on a tree of risers this can refuse a plan that's just stable.
- Lift gas gets into a well only if the casing's pressure at the valve is at least 5 bar above the tubing's. Otherwise that setting isn't used.
- A well that would give less than 0.1 Sm3/d of liquid doesn't count as flowing. Rates are planned in whole liters a day, which can be too coarse to balance a well that gives only a few Sm3/d. It's then shut, as failing the check.
- If a well has two separate ranges of stable rates at one setting, only the faster is used. That has only been seen with liquids over 200 cP.
- Wells may be opened that can only flow up their riser together. The plan doesn't say how to start them.
- Gas is left unused if more of it would add no oil.
- A cutback never opens a valve, even where that would save oil. To plan afresh for a long outage, take the compressor out of the file.
- A cutback starts with the valve that loses the least oil for the gas that it frees. A cut waits if making it now would break a rule or kill a neighbor, and if none can be made alone, the rest are made together.
- Until a cutback's last stage, the valves may be set for more gas than the remaining compressors give. Those stages are the way down, and aren't places to stop.
- Each cutback is for losing one compressor, from the printed plan.
- The same file always gives the same plan. On a large platform the search stops after a fixed amount of work.
- An unknown field, a repeated name or a value outside the correlations' range is refused, with the place and the reason. Names count as repeated if they differ only in the spaces at their ends or how many are in a row, in characters that don't print, or in how an accent is typed. Names that differ in case or in alphabet are different names.
