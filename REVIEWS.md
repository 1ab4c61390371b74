# Reviews

## 2027-01-09, at 763abf6
One bug was found, and there are three things for the owner to decide.

### Bug: a well that can flow is shut, where the lift gas has little pressure to spare
    {"separator_bar": 10, "lift_gas_bar": 117, "valve_step_sm3d": 10000, "water_limit_sm3d": 10000,
     "compressors": [{"name": "K", "capacity_sm3d": 100000}],
     "pipelines": [{"name": "P", "length_m": 11000, "rise_m": 150, "diameter_mm": 100}],
     "wells": [{"name": "W", "pipeline": "P", "depth_m": 3900, "injection_depth_m": 2600,
       "tubing_mm": 124, "reservoir_bar": 221, "productivity_sm3d_per_bar": 150,
       "water_fraction": 0.1, "gas_oil_ratio": 220,
       "min_injection_sm3d": 20000, "max_injection_sm3d": 100000}]}

**The right answer** is W at 8 steps, for 202.8 Sm3/d of oil. There are 9 combinations, so README.md
and rule 6 of NOTES.md promise the most oil that the rules allow. That plan keeps them: the program's
own `is_allowed` accepts 8 steps and 225,350 liters on this platform. The casing is 5.7 bar above the
tubing at the valve, where 5 is enough. With `"lift_gas_bar": 118`, the program prints that very plan.

**What it did:** it printed `Oil 0.0 Sm3/d`, with W shut because "it has no stable flow against its
back pressure, or lift gas can't get into it". Replanning goes wrong too:
- With `"steps_now": 8`, it says `Breaks stable flow`, and to turn W from 8 to shut, even with a
  `min_gain_sm3d`. It should turn nothing.
- With `"hold": true` as well, it exits with 4, for no plan.

It's rare, and was seen on gassy wells whose valve is far above the reservoir, within a few bar of
the least `lift_gas_bar` that would do. It came up once in 5,262 drawn wells that have a flowing
point, and 46 times in 4,000 draws that aimed for it. All had the default fluid of 1.5 cP.

### For the owner to decide
1. **Should "it would add too little oil" be exact on a fine valve?** The ticket and README.md give
   that reason to any well that could be opened alone for more oil, but NOTES.md tries only a spread
   of settings. Here B is said to be shut because "too little water handling is left". Yet opening
   it to 166 steps keeps the rules and adds 0.1 Sm3/d, as the program shows if A is held and the
   minimum is left out. The plan is right, and only the reason misleads.

       {"separator_bar": 15, "lift_gas_bar": 180, "valve_step_sm3d": 100, "water_limit_sm3d": 418,
        "min_gain_sm3d": 1000, "max_turns": 1, "compressors": [{"name": "K", "capacity_sm3d": 200000}],
        "pipelines": [{"name": "P", "length_m": 3000, "diameter_mm": 100}],
        "wells": [
         {"name": "A", "pipeline": "P", "depth_m": 2500, "tubing_mm": 100, "reservoir_bar": 200,
          "productivity_sm3d_per_bar": 20, "water_fraction": 0.7, "gas_oil_ratio": 50,
          "min_injection_sm3d": 15000, "max_injection_sm3d": 100000, "steps_now": 500},
         {"name": "B", "pipeline": "P", "depth_m": 2500, "tubing_mm": 100, "reservoir_bar": 200,
          "productivity_sm3d_per_bar": 20, "water_fraction": 0.85, "gas_oil_ratio": 50,
          "min_injection_sm3d": 15000, "max_injection_sm3d": 100000, "steps_now": 0}]}

2. **Should the report say when the plan may not be the best?** Above 5,000 combinations it looks
   just the same. Of 1,425 drawn platforms of 3 to 5 wells under a tall riser, one got 118.0 Sm3/d
   with steps of 2,000 and 134.8 with steps of 20,000, so 12% was left behind. One replan was 6%
   short. README.md warns of this.
3. **Should the report say when it ignores `min_gain_sm3d`?** Give examples/replan.json a minimum of
   1,000 and a water limit of 2,210, which today's settings exceed by 0.3. It says to turn three valves
   for +11.9, with `Breaks water` and no word on the minimum. See the open question in NOTES.md.

### What else was tried, with nothing found
- Odd files: cut short, doubled, empty, with a BOM or CRLF, a report as input, no wells, no
  compressors, odd names, and the edges and wrong types of `min_gain_sm3d`, `max_turns` and
  `steps_now`.
- Over 400 drawn platforms, planned and then replanned with holds, turn limits and minimums around
  the gain. Each printed stage was fed back as today's settings, and the shut wells' reasons were
  checked by freeing each well alone.
- 2,660 platforms under tall risers, with every stage of their cutbacks fed back. In none of the 203
  stages of several cuts was one cut safe alone.
- Single wells against a finer-stepped copy of the model. On 233 strong wells its water was at most
  0.64 Sm3/d above the printed figure, so README.md's advice to leave a margin holds.
- Size: 100 wells took up to 63 s, fresh or replanned, and the example with steps of 1 Sm3/d took 44 s.

## 2027-01-09, second review, at 1970d14
Two more bugs were found, both at the edges of ordinary use, and there are two more things for the
owner to decide. The code hasn't changed since the review above.

### Bug 1: a tight well on a low-pressure separator is said to have no stable flow
    {"separator_bar": 5, "lift_gas_bar": 180, "valve_step_sm3d": 10000, "water_limit_sm3d": 1000,
     "min_gain_sm3d": 50, "compressors": [{"name": "K", "capacity_sm3d": 80000}],
     "wells": [{"name": "W", "depth_m": 4000, "tubing_mm": 50, "reservoir_bar": 400,
       "productivity_sm3d_per_bar": 0.2, "water_fraction": 0, "gas_oil_ratio": 800,
       "min_injection_sm3d": 70000, "steps_now": 8}]}

**The right answer** is to turn nothing, for 35.8 Sm3/d of oil. By a copy of the model, with the same
steps or 20 times finer, W balances at 35.8345 Sm3/d. It has 47 bar at the wellhead at 5% less flow,
can't reach it at 5% more, and the casing is 93 bar above the tubing. With a `separator_bar` of 4.9 or
5.1, the program itself prints 35.8. NOTES.md lets whole liters shut "a well that gives only a few
Sm3/d", and this one gives far more.

**What it did:** it printed `Oil 0.0 Sm3/d` and `Breaks stable flow`, and said to turn W from 8 to
shut, in spite of the minimum gain. With `"hold": true` it exits with 4, for no plan.

It strikes single settings, so a well with other steps is moved and not shut: with a minimum injection
of 20,000, it says `Breaks stable flow` and to turn W from 8 to 3, for about 2.5 Sm3/d. It came up in
1% of 375,000 settings drawn for wells of 0.1 to 2 Sm3/d per bar, and never with a separator of 10 or
14 bar. The largest well that it was seen on gave 265 Sm3/d, at 1.1 bar. It isn't the bug above, since
the lift gas has plenty of pressure.

### Bug 2: 100 wells take four to six minutes if each has its own flowline
This Python prints the file:

    import json
    print(json.dumps(dict(separator_bar=14, lift_gas_bar=190, valve_step_sm3d=5000, water_limit_sm3d=20000,
      compressors=[dict(name="K1", capacity_sm3d=2500000), dict(name="K2", capacity_sm3d=2000000)],
      pipelines=[dict(name="R", length_m=200, rise_m=150, diameter_mm=750)]
        + [dict(name=f"L{n}", length_m=500 + 45*n, diameter_mm=125, into="R") for n in range(100)],
      wells=[dict(name=f"W{n}", pipeline=f"L{n}", depth_m=2300 + n*137 % 700, tubing_mm=76 + 24*(n % 3),
        reservoir_bar=180 + n*29 % 60, productivity_sm3d_per_bar=5 + n*17 % 35,
        water_fraction=(40 + n*23 % 56) / 100, gas_oil_ratio=40 + n*31 % 70,
        min_injection_sm3d=20000, max_injection_sm3d=130000) for n in range(100)])))

**The right answer** is within README.md's "minute and a half if they all share one riser", on four
cores. The same wells put straight on R, with no flowlines, take 17 s.

**What it did:** the release build took 244 s on four idle cores. With `"steps_now": 20` on each well
and `"max_turns": 3`, it took 370 s to say "no plan", though three turns can free only 300,000 of the
5,500,000 Sm3/d by which the gas is over. Drawn platforms with a line for each well took 8 to 14 s for
20 wells, 65 to 84 s for 40, and 258 s for 100.

### For the owner to decide
1. **Should "no plan" say when not every combination was tried?** README.md warns that the search may
   miss a plan above 5,000 combinations, but its trials had no such case, and none over 2.7% short.
   This file exits with 4, with or without `max_turns`. Yet shutting C and E and turning D to 23 keeps
   every rule, for 1,171.5 Sm3/d. The program prints that plan if C and E get a `max_injection_sm3d`
   of 20,000. Without B's hold, it says to shut B, the best well, for 838.0, which is 28% short. This
   was the only one of about 2,600 replans that fell over 1% short of a known plan.

       {"separator_bar": 14, "lift_gas_bar": 190, "valve_step_sm3d": 1000, "water_limit_sm3d": 991,
        "max_turns": 3, "compressors": [{"name": "K", "capacity_sm3d": 201000}],
        "pipelines": [{"name": "P", "length_m": 4400, "diameter_mm": 200},
         {"name": "Q", "length_m": 2950, "rise_m": 150, "diameter_mm": 200, "into": "P"}],
        "wells": [
         {"name": "A", "pipeline": "Q", "depth_m": 2250, "tubing_mm": 124, "reservoir_bar": 175,
          "productivity_sm3d_per_bar": 26, "water_fraction": 0.69, "gas_oil_ratio": 88,
          "min_injection_sm3d": 20000, "max_injection_sm3d": 130000, "steps_now": 51, "hold": true},
         {"name": "B", "pipeline": "Q", "depth_m": 2150, "tubing_mm": 124, "reservoir_bar": 202,
          "productivity_sm3d_per_bar": 39, "water_fraction": 0.41, "gas_oil_ratio": 123,
          "min_injection_sm3d": 20000, "max_injection_sm3d": 130000, "steps_now": 127, "hold": true},
         {"name": "C", "pipeline": "Q", "depth_m": 3050, "tubing_mm": 124, "reservoir_bar": 242,
          "productivity_sm3d_per_bar": 17, "water_fraction": 0.93, "gas_oil_ratio": 80,
          "min_injection_sm3d": 20000, "max_injection_sm3d": 130000, "steps_now": 116},
         {"name": "D", "pipeline": "P", "depth_m": 2400, "tubing_mm": 124, "reservoir_bar": 162,
          "productivity_sm3d_per_bar": 11, "water_fraction": 0.78, "gas_oil_ratio": 60,
          "min_injection_sm3d": 20000, "max_injection_sm3d": 130000, "steps_now": 48},
         {"name": "E", "pipeline": "Q", "depth_m": 3000, "tubing_mm": 100, "reservoir_bar": 237,
          "productivity_sm3d_per_bar": 30, "water_fraction": 0.39, "gas_oil_ratio": 88,
          "min_injection_sm3d": 20000, "max_injection_sm3d": 130000, "steps_now": 23}]}

2. **Should a shut well's reason say that opening it would kill a neighbor?** Here B is shut because
   "too little water handling is left", but more wouldn't help. With a limit of 100,000 it stays shut,
   since "the plan that would open it fails the check for stable flow". What keeps it shut is the hold
   on A: without that as well, A is shut and B gives 135.0 Sm3/d in place of A's 14.7. The plan is
   right, and only the reason misleads. It happens without holds too.

       {"separator_bar": 15, "lift_gas_bar": 180, "valve_step_sm3d": 10000, "water_limit_sm3d": 100,
        "compressors": [{"name": "K", "capacity_sm3d": 200000}],
        "pipelines": [{"name": "P", "length_m": 3000, "diameter_mm": 80}],
        "wells": [
         {"name": "A", "pipeline": "P", "depth_m": 2500, "tubing_mm": 100, "reservoir_bar": 110,
          "productivity_sm3d_per_bar": 20, "water_fraction": 0.7, "gas_oil_ratio": 50,
          "min_injection_sm3d": 15000, "steps_now": 4, "hold": true},
         {"name": "B", "pipeline": "P", "depth_m": 2500, "tubing_mm": 100, "reservoir_bar": 200,
          "productivity_sm3d_per_bar": 20, "water_fraction": 0.7, "gas_oil_ratio": 50,
          "min_injection_sm3d": 15000, "steps_now": 0}]}

### What else was tried, with nothing found
- The solver against a copy of the model with a solver of its own, on about 7,000 settings that flow:
  trees of up to 8 pipelines and 10 wells, other fluids up to 1,000 cP, and hot, cold and slanted
  wells. Then 3,700 more, within 2 bar of the separator pressure that kills them. It missed four, all
  with wells under 7 Sm3/d.
- 2,000 fresh plans against that copy: their oil, their pipelines' pressures, and every step of every
  shut well. No well could have been opened alone for more oil, and no cutback had more than its plan.
  The copy couldn't solve about 1% of them, and those that I looked at had separators under 5 bar.
- 4,000 platforms with fields at and between the ends of their ranges. None panicked, printed a
  figure that's not a number, or took over 25 s.
- Repeated, null and misspelled fields, other ways to write a number, pipelines in a circle, UTF-16,
  deep nesting, a link, a pipe, a folder and a full disk.
