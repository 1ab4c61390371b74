# Notes

## Open questions about the spec
- Should `min_gain_sm3d` keep today's settings when they break a rule? The ticket makes no exception, but the plan would then break rules 1 to 4. So the minimum is ignored there, and the report is the same as without it, even if the plan loses oil.

## Rules that must always hold
Rules 1 to 4 are for what the program tells anyone to set. Today's settings may break them, and are shown as they are.

1. Gas is allotted in whole valve steps, and never totals more than the compressors can give.
2. A well is either shut, with no gas and no flow, or gets more than its minimum injection and no more than its maximum.
3. Every open well is at a stable flowing point: its reservoir supplies what its tubing lifts against the back pressure of all the other wells, and it comes back if its rate is disturbed, alone or together with others.
4. No plan exceeds the water handling limit, and nor does any stage of a cutback.
5. A cutback only turns valves down, each at most once, and ends within what the remaining compressors can give. Every stage turns a valve, and only the last may turn several.
6. With 5,000 combinations of settings or fewer, the plan has the most oil that those rules, the holds and `max_turns` allow, and of such plans the fewest turns, unless rule 10 passes that plan up. The end of each cutback has the most oil too, and may turn any valves. But one with nothing to cut stays empty, even if turning down a held valve, one more than `max_turns`, or one that rule 10 leaves alone would add oil. README.md says how combinations are counted. With more, each has the most oil that the search can find.
7. Every stage on the way from today's settings keeps rules 1 to 4, and the last stage is the plan. Each valve that differs is turned once, straight to its planned setting.
8. The plan never moves a held valve, or more valves than `max_turns`. If no such plan is found, nothing is printed.
9. On a platform of any size, if today's settings keep rules 1 to 4, the plan either has more oil or is today's settings.
10. If today's settings keep rules 1 to 4, and the plan that's found turns a valve for a printed gain of less than `min_gain_sm3d`, it's passed up, and today's settings are the plan. Otherwise the report is exactly what it would be without the field.
11. The gain that's said to be passed up is the one that the same file prints without `min_gain_sm3d`.

## Other rules that a user would notice
- A well's minimum injection itself isn't allowed: with a minimum of 20,000 Sm3/d and steps of 5,000, it gets 25,000 or more. A well with no gas is therefore always shut, even one that could flow by itself.
- A well counts as stable if its wellhead pressure is within 0.05 bar of its pipeline's, and a rate 5% lower would leave it pressure to spare while one 5% higher would leave it short. That has to hold both with the back pressure fixed and with the pipeline's response to that well.
- Two or more wells on shared pipelines count as stable together if one more bar of back pressure would slow them so little that no pipeline's pressure rose by another bar. The slopes are taken over 5% each way. A well whose slowing eases a pipeline earns no credit, so on a tree of risers this can refuse a plan that's just stable.
- Lift gas gets into a well only if the casing's pressure at the valve is at least 5 bar above the tubing's. Otherwise that setting isn't used.
- A well that would give less than 0.1 Sm3/d of liquid doesn't count as flowing. Rates are planned in whole liters a day, which can be too coarse to balance a well that gives only a few Sm3/d. It's then shut, as failing the check.
- If a well has two separate ranges of stable rates at one setting, only the faster is used. That has only been seen with liquids over 200 cP.
- Wells may be opened that can only flow up their riser together. The plan doesn't say how to start them.
- Gas is left unused if more of it would add no oil. But a valve isn't turned from today's setting just to save gas.
- Oil is compared exactly, and not as it's printed, both between plans and between turns on the way to the plan. So without `min_gain_sm3d`, or with 0, a report can list turns beside a change of +0.0. Only the minimum goes by the printed change.
- Only the best plan is weighed against `min_gain_sm3d`, as a whole. If it's taken, one of its turns may add less than that.
- `"hold": false` is the same as leaving it out, so it doesn't call for `steps_now`. A `min_gain_sm3d` of 0 does.
- `"min_gain_sm3d": null` is refused, though a null for `max_turns` counts as leaving it out.
- A valve that's outside its well's injection range today has to be turned, which uses one of `max_turns`. If it's held there, there's no plan.
- "No turns are left" and "it would add too little oil" both mean that opening that one well, with no other change, would keep the rules and add oil. A valve with over 100 settings within the spare gas is tried at a spread of them, and at its setting in a plan that was passed up.
- `steps_now` may be more than the well or the compressors allow. It's refused only if today's gas is too much to count, at over 2^56 Sm3/d.
- A cutback never opens a valve, even where that would save oil. To plan afresh for a long outage, take the compressor out of the file.
- A cutback starts with the valve that loses the least oil for the gas that it frees. A cut waits if making it now would break a rule or kill a neighbor, and if none can be made alone, the rest are made together.
- Until a cutback's last stage, the valves may be set for more gas than the remaining compressors give. Those stages are the way down, and aren't places to stop.
- Each cutback is for losing one compressor, from the printed plan.
- The same file always gives the same plan. On a large platform the search stops after a fixed amount of work.
- An unknown field, a repeated name or a value outside the correlations' range is refused, with the place and the reason. Names count as repeated if they differ only in the spaces at their ends or how many are in a row, in characters that don't print, or in how an accent is typed. Names that differ in case or in alphabet are different names.
