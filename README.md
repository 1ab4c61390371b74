# liftgas

Shares a platform's lift gas among its oil wells for the most oil. It matches what each reservoir
supplies to what its tubing can lift, against the back pressure of the wells that share its
pipelines. It prints the valve settings, which wells to shut and why, and a cutback order for losing
each compressor.

    stet release -o out/liftgas
    out/liftgas examples/platform.json

Part of what that prints (all of it is in examples/platform.out):

    Oil       1,350.2 Sm3/d
    Water     2,192.8 of 2,400 Sm3/d
    Lift gas  450,000 of 450,000 Sm3/d, in steps of 5,000

    Valve settings (rates in Sm3/d, pressures in bar)
    Well  Steps      Gas    Oil  Water  Wellhead  Bottom
    A-1      21  105,000  309.8  505.5      14.0   146.8
    A-2    shut
    N-1      24  120,000  428.7  523.9      27.7   161.9
    ...
    If K-102 is lost, 280,000 Sm3/d of gas is left. Cut back in this order:
    Well  Order  From  To  Total gas  Total oil  Total water
    S-2       1    13   8    425,000    1,324.4      2,174.4
    S-1       2    18  11    390,000    1,288.9      2,091.6
    ...

Give `-` for the file to read standard input. It exits with 1 for a mistake in the file, 2 for a
wrong command or a file that can't be read, and 3 if the output couldn't be written. On four cores,
20 wells take a few seconds, and 100 about half a minute, or a minute and a half if they all share one
riser.

## When the plan is the best
Count each well's choices: shut, and each step that's above its minimum and within both its maximum
and the compressors' total. Multiply the wells' counts. **Where that is 5,000 or less, no allowed
plan has more oil than the printed one,** since every combination is tried. That can take a few
seconds.

The same goes for where each cutback ends. There, count only the steps that are no higher than the
plan's, so a cutback may be within the limit when its plan isn't.

Above the limit the search does its best, and can fall short. It does worse where wells depend on
each other's gas to lighten a tall riser. These trials were on random platforms, with valves made
fine enough for just over 10,000 combinations:

| Platforms | Tried | Plans over 0.5% short of the best | The worst |
|-|-|-|-|
| 2 to 4 wells, risers of 80 to 300 m | 398 | 0 | 0.1% short |
| 2 to 4 wells, risers of 300 to 1,500 m | 398 | 1 | 1.0% short |
| 3 weak wells, one wide riser of 800 to 1,500 m | 400 | 4 | 100% short |

Two of those four were wholly shut, where 2.8 and 4.4 Sm3/d could be had, and the others were 6% and
7% short.

Platforms with more wells may do worse, above all with seven or more on one riser. If wells that you
expect to flow are shut, try a `valve_step_sm3d` that's a multiple of yours and within the limit.

## The file
It's JSON, and examples/platform.json is one to start from. Pressures are absolute. Fields that end
in `_sm3d` are whole numbers of standard cubic meters a day. A field with a default may be left out.

| Field | Meaning | Default |
|-|-|-|
| `separator_bar` | the pressure that everything flows into | |
| `lift_gas_bar` | the pressure that the compressors deliver to the wells | |
| `valve_step_sm3d` | the gas in one step of a valve | |
| `water_limit_sm3d` | the most water that the platform can handle | |
| `compressors` | a list, each with a `name` and a `capacity_sm3d` | |
| `fluid` | `oil_kg_m3`, `water_kg_m3`, `gas_gravity`, `liquid_viscosity_cp` | 850, 1030, 0.7, 1.5 |
| **`pipelines`** | a list, each with these: | none |
| `name`, `length_m`, `diameter_mm` | the diameter is the inner one | |
| `rise_m` | the total of its climbs, since going downhill wins little back | 0 |
| `temperature_c` | its average while flowing | 40 |
| `into` | the pipeline whose inlet it feeds | the separator |
| **`wells`** | a list, each with these: | |
| `name`, `depth_m`, `tubing_mm` | the vertical depth of the reservoir, and the inner diameter | |
| `length_m` | the length along the hole | `depth_m` |
| `injection_depth_m` | the vertical depth at which the gas goes in | `depth_m` |
| `temperature_c` | its average while flowing | 80 |
| `reservoir_bar` | the reservoir's pressure | |
| `productivity_sm3d_per_bar` | the liquid for each bar of drawdown | |
| `water_fraction` | the water's part of the liquid, from 0 to 1, with up to four places | |
| `gas_oil_ratio` | the reservoir's own gas, in Sm3 for each Sm3 of oil | |
| `min_injection_sm3d` | an open well gets more than this | |
| `max_injection_sm3d` | and no more than this | no limit |
| `pipeline` | the pipeline whose inlet it feeds | the separator |

## The model
It's a steady-state model: Vogel's inflow below the bubble point, Standing's and Papay's fluid
properties, drift-flux slip and Haaland's friction. It hasn't been matched to a real field, so
compare it with your well tests before you act on it. It doesn't model kicking off a dead well,
sonic flow or slugging in a riser. Set each well's minimum injection high enough to prevent casing
heading.

**Lift gas may be used to hold a well back.** There are no production chokes. So to meet the water
limit, a plan may give a well so much gas that friction slows it, which can be many times what lifts
it best. Setting the well's `max_injection_sm3d` stops that.

The water limit has no margin built in, and a plan may come right up to it.

## What's proved, and what's only tested
The search puts each plan that it considers through a check, and drops any that fails. So the rules
for a plan are checked on every run. It's proved that the check is just those rules, and that the
plan and every stage of a cutback have passed it:
- Gas is in whole valve steps, and the total is within the sum of the compressors' capacities.
- Each well is either shut, with no gas and no flow, or flows with more gas than its minimum and no
  more than its maximum.
- The water, at the planned rates, is within the limit.
- Each open well is at a **stable flowing point**, by the model's pressures. It's within 0.05 bar of
  its back pressure. It has pressure to spare at 5% less flow and is short at 5% more, whether or
  not the pipelines respond. The casing is at least 5 bar above the tubing at its valve.
- Where open wells share pipelines, the feedback that's worked out for each pipeline is less than 1.

These are proved too:
- With 5,000 combinations or fewer, each one that's within the gas goes to the solver, and none of
  the allowed plans that come back has more oil than the printed one. The same goes for the end of
  each cutback that has something to cut.
- There's a cutback for each compressor, which ends within what the others can give. It's empty just
  when they're enough. Each stage turns a valve down and opens none, no valve is turned twice, and
  only the last stage turns several.
- A cutback's table has a row for each turn of a valve and no other, stage by stage, with the right
  well, order, and steps from and to. The table of valve settings has each well's steps and gas.
- Each well, and each pipeline on its way to the separator, is joined just once to the pipeline that
  it names.

**Where the proofs stop.** They cover the runs that finish, and don't rule out a crash. These jobs
are only tested:
- The pressures in a tubing, a casing and a pipeline, against textbook cases, and the back pressure
  at each well, against a plain walk down the pipelines. The proofs take these as given, along with
  the gas, oil and water that a well's setting and rate put into them.
- Working out the feedback, and that keeping it below 1 brings the wells back when they're disturbed
  together. The tests try every group of wells on small platforms, and follow the rates in time from
  5% above and below. It's a test of slopes, so it says nothing of a large upset, or of the moments
  while a valve is being turned.
- That the promise of the most oil also holds for a cutback with nothing to cut.
- That the cheapest safe cut goes first, and that cuts go together only if none is safe alone.
- Reading the file, laying the rows out as text, the report's other figures, and why a well is shut.
  A test reads the printed settings and cutbacks back on drawn platforms, follows them as an operator
  would, and checks the rules again at every stage.

The proofs hold the model only to within that 0.05 bar, which on a flat curve is a lot of water.
That the wells settle within 0.1 Sm3/d of the planned water is only tested, on small platforms. So
leave a margin in the water limit.

**That the solver finds a combination's flowing point, wherever it has one, is only tested,** against
a scan of the pressure in one riser. The promise of the most oil rests on that: a solver that found
none would meet all that's proved. It gives one point for each combination, at the faster of a well's
stable rates, and in whole liters a day (NOTES.md has both rules). Above 5,000 combinations, nothing
is proved about the oil, and the tests compare the search with trying everything on small platforms.
