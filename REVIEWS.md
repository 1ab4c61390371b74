# Reviews

## 2027-01-09, at 763abf6
One bug was found, and there are three things for the owner to decide.

### Bug: a well that can flow is shut, where the lift gas has little pressure to spare
    {"separator_bar": 10, "lift_gas_bar": 117, "valve_step_sm3d": 10000, "water_limit_sm3d": 10000,
     "compressors": [{"name": "K", "capacity_sm3d": 100000}],
     "pipelines": [{"name": "P", "length_m": 11000, "rise_m": 150, "diameter_mm": 100}],
     "wells": [{"name": "W", "pipeline": "P", "depth_m": 3900, "injection_depth_m": 2600,
       "tubing_mm": 124, "reservoir_bar": 221, "productivity_sm3d_per_bar": 150,
       "water_fraction": 0.1, "gas_oil_ratio": 220,
       "min_injection_sm3d": 20000, "max_injection_sm3d": 100000}]}

**The right answer** is W at 8 steps, for 202.8 Sm3/d of oil. There are 9 combinations, so README.md
and rule 6 of NOTES.md promise the most oil that the rules allow. That plan keeps them: the program's
own `is_allowed` accepts 8 steps and 225,350 liters on this platform. The casing is 5.7 bar above the
tubing at the valve, where 5 is enough. With `"lift_gas_bar": 118`, the program prints that very plan.

**What it did:** it printed `Oil 0.0 Sm3/d`, with W shut because "it has no stable flow against its
back pressure, or lift gas can't get into it". Replanning goes wrong too:
- With `"steps_now": 8`, it says `Breaks stable flow`, and to turn W from 8 to shut, even with a
  `min_gain_sm3d`. It should turn nothing.
- With `"hold": true` as well, it exits with 4, for no plan.

It's rare, and was seen on gassy wells whose valve is far above the reservoir, within a few bar of
the least `lift_gas_bar` that would do. It came up once in 5,262 drawn wells that have a flowing
point, and 46 times in 4,000 draws that aimed for it. All had the default fluid of 1.5 cP.

### For the owner to decide
1. **Should "it would add too little oil" be exact on a fine valve?** The ticket and README.md give
   that reason to any well that could be opened alone for more oil, but NOTES.md tries only a spread
   of settings. Here B is said to be shut because "too little water handling is left". Yet opening
   it to 166 steps keeps the rules and adds 0.1 Sm3/d, as the program shows if A is held and the
   minimum is left out. The plan is right, and only the reason misleads.

       {"separator_bar": 15, "lift_gas_bar": 180, "valve_step_sm3d": 100, "water_limit_sm3d": 418,
        "min_gain_sm3d": 1000, "max_turns": 1, "compressors": [{"name": "K", "capacity_sm3d": 200000}],
        "pipelines": [{"name": "P", "length_m": 3000, "diameter_mm": 100}],
        "wells": [
         {"name": "A", "pipeline": "P", "depth_m": 2500, "tubing_mm": 100, "reservoir_bar": 200,
          "productivity_sm3d_per_bar": 20, "water_fraction": 0.7, "gas_oil_ratio": 50,
          "min_injection_sm3d": 15000, "max_injection_sm3d": 100000, "steps_now": 500},
         {"name": "B", "pipeline": "P", "depth_m": 2500, "tubing_mm": 100, "reservoir_bar": 200,
          "productivity_sm3d_per_bar": 20, "water_fraction": 0.85, "gas_oil_ratio": 50,
          "min_injection_sm3d": 15000, "max_injection_sm3d": 100000, "steps_now": 0}]}

2. **Should the report say when the plan may not be the best?** Above 5,000 combinations it looks
   just the same. Of 1,425 drawn platforms of 3 to 5 wells under a tall riser, one got 118.0 Sm3/d
   with steps of 2,000 and 134.8 with steps of 20,000, so 12% was left behind. One replan was 6%
   short. README.md warns of this.
3. **Should the report say when it ignores `min_gain_sm3d`?** Give examples/replan.json a minimum of
   1,000 and a water limit of 2,210, which today's settings exceed by 0.3. It says to turn three valves
   for +11.9, with `Breaks water` and no word on the minimum. See the open question in NOTES.md.

### What else was tried, with nothing found
- Odd files: cut short, doubled, empty, with a BOM or CRLF, a report as input, no wells, no
  compressors, odd names, and the edges and wrong types of `min_gain_sm3d`, `max_turns` and
  `steps_now`.
- Over 400 drawn platforms, planned and then replanned with holds, turn limits and minimums around
  the gain. Each printed stage was fed back as today's settings, and the shut wells' reasons were
  checked by freeing each well alone.
- 2,660 platforms under tall risers, with every stage of their cutbacks fed back. In none of the 203
  stages of several cuts was one cut safe alone.
- Single wells against a finer-stepped copy of the model. On 233 strong wells its water was at most
  0.64 Sm3/d above the printed figure, so README.md's advice to leave a margin holds.
- Size: 100 wells took up to 63 s, fresh or replanned, and the example with steps of 1 Sm3/d took 44 s.
