# liftgas

Shares a platform's lift gas among its oil wells for the most oil. It matches what each reservoir
supplies to what its tubing can lift, against the back pressure of the wells that share its
pipelines. It prints the valve settings, which wells to shut and why, and a cutback order for losing
each compressor.

    stet release -o out/liftgas
    out/liftgas examples/platform.json

Part of what that prints (all of it is in examples/platform.out):

    Oil       1,350.2 Sm3/d
    Water     2,192.8 of 2,400 Sm3/d
    Lift gas  450,000 of 450,000 Sm3/d, in steps of 5,000

    Valve settings (rates in Sm3/d, pressures in bar)
    Well  Steps      Gas    Oil  Water  Wellhead  Bottom
    A-1      21  105,000  309.8  505.5      14.0   146.8
    A-2    shut
    N-1      24  120,000  428.7  523.9      27.7   161.9
    ...
    If K-102 is lost, 280,000 Sm3/d of gas is left. Cut back in this order:
    Well  Order  From  To  Total gas  Total oil  Total water
    S-2       1    13   8    425,000    1,324.4      2,174.4
    S-1       2    18  11    390,000    1,288.9      2,091.6
    ...

Give `-` for the file to read standard input. It exits with 1 for a mistake in the file, 2 for a
wrong command or a file that can't be read, 3 if the output couldn't be written, and 4 if there's no
plan. On four cores, 20 wells take a few seconds, and 100 about half a minute, or a minute and a half
if they all share one riser.

## Starting from today's settings
Give every well its `steps_now`, and the report also shows what today's settings give, and a safe
way from them to the plan. A well with `"hold": true` stays where it is, and `max_turns` is the most
valves that the plan may set differently. examples/replan.json is the platform above, with these
added:

    "max_turns": 3,
    "wells": [
      {"name": "A-1", ..., "steps_now": 24},
      {"name": "A-2", ..., "steps_now": 0},
      {"name": "N-2", ..., "steps_now": 14, "hold": true},

Two sections then come before the cutbacks (the whole report is in examples/replan.out):

    Today's settings
    Well  Steps      Gas    Oil  Water  Wellhead  Bottom
    A-1      24  120,000  319.1  520.6      14.0   145.0
    A-2    shut
    ...
    Oil       1,337.4 Sm3/d, which the plan changes by +11.9
    Water     2,210.3 of 2,400 Sm3/d
    Lift gas  450,000 of 450,000 Sm3/d

    To reach the plan, turn the valves in this order:
    Well  Order  From  To  Total gas  Total oil  Total water
    A-1       1    24  22    440,000    1,331.5      2,200.7
    S-1       2    22  19    425,000    1,323.3      2,180.6
    S-2       3     8  13    450,000    1,349.3      2,199.2

**The plan** has the most oil that the holds and `max_turns` allow, and a tie goes to the fewest
turns. So if today's settings keep the rules, the plan either has more oil or turns nothing. A shut
well's reason may be "it is held shut", or "no turns are left" if one more turn would open it.
Cutbacks start from the plan, and may turn any valves, held or not. If no allowed plan is found,
nothing is printed, and it exits with 4:

    liftgas: no plan was found within these limits: 260,000 Sm3/d of gas; 400 Sm3/d of water; "N-2" held at 5 steps

**Today's settings** may break the rules. A last line then lists which, of gas, injection range,
stable flow and water. Wells whose pipelines join before the separator form a group, and a well with
no pipeline is its own. If a group has no stable flow, its open wells show `-`, the Oil and Water
lines are left out, and water isn't judged.

**The turns** take each valve that differs straight to its planned setting, and every stage keeps the
rules. Of the valves that can be turned alone, the next is the one that leaves the most oil, or in a
tie the first in the file. If none can, turns are gathered into one stage until it keeps the rules:
first those that go down, then those that go up, each in the file's order. On another platform:

    Today's settings
    Well  Steps      Gas    Oil  Water  Wellhead  Bottom
    A-1       7  140,000  328.0  535.2      14.0   143.3
    N-1       2   40,000      -      -         -       -
    S-2    shut
    S-3       2   40,000      -      -         -       -
    Lift gas  220,000 of 240,000 Sm3/d
    Breaks    injection range, stable flow

    To reach the plan, turn the valves in this order:
    Well  Order  From    To  Total gas  Total oil  Total water
    A-1       1     7     6
    S-3       1     2  shut    160,000      622.2        891.1
    S-2       2  shut     4    240,000      873.9      1,127.2
    Make turns with the same number together.

## Leaving the valves alone for a small gain
`min_gain_sm3d` is the least oil that's worth turning valves for. The plan is found as above, and its
gain is the change in oil that the report would print. If that's less than the minimum, the plan is
passed up, and the whole report, cutbacks included, is for today's settings. With
`"min_gain_sm3d": 12` added to examples/replan.json:

    To reach the plan, turn nothing.
    Turning 3 valves would add 11.9 Sm3/d of oil, under the minimum of 12.

In such a report, a shut well that isn't held, and could be opened for more oil with no other change,
has the reason "it would add too little oil". If the gain is the minimum or more, or the plan turns
nothing anyway, the report is the same as without the field.

**The minimum is ignored if today's settings break a rule.** They can't be the plan, so you're told
to turn valves even for a small gain, or a loss.

## When the plan is the best
Count each well's choices: shut, and each step that's above its minimum and within both its maximum
and the compressors' total. Multiply the wells' counts. **Where that is 5,000 or less, no allowed
plan has more oil than the printed one,** since every combination is tried. That can take a few
seconds. With holds or `max_turns`, count only the combinations that respect them. With one turn,
that's about the sum of the wells' counts. If a plan is passed up for `min_gain_sm3d`, the promise is
about that plan, and not today's settings. The promise also rests on the solver finding each
combination's flowing point, which it can fail to do (see "Where the proofs stop").

The same goes for where each cutback ends. There, count only the steps that are no higher than the
plan's, so a cutback may be within the limit when its plan isn't. But one with nothing to cut stays
empty, even if turning down a held valve, more valves than `max_turns`, or one that's left alone for
`min_gain_sm3d` would add oil.

Above the limit the search does its best, and can fall short. It does worse where wells depend on
each other's gas to lighten a tall riser. These trials were on random platforms, with valves made
fine enough for just over 10,000 combinations:

| Platforms | Tried | Plans over 0.5% short of the best | The worst |
|-|-|-|-|
| 2 to 4 wells, risers of 80 to 300 m | 398 | 0 | 0.1% short |
| 2 to 4 wells, risers of 300 to 1,500 m | 398 | 1 | 1.0% short |
| 3 weak wells, one wide riser of 800 to 1,500 m | 400 | 4 | 100% short |

Two of those four were wholly shut, where 2.8 and 4.4 Sm3/d could be had, and the others were 6% and
7% short.

Platforms with more wells may do worse, above all with seven or more on one riser. If wells that you
expect to flow are shut, try a `valve_step_sm3d` that's a multiple of yours and within the limit.

From today's settings, the search above the limit can also say "no plan" where there is one, or miss
a tie with fewer turns. It did neither on 600 random platforms of 4 to 8 wells, with holds or turn
limits on most, and 5,000 to 60,000 combinations. Of the 482 that had a plan, 4 were over 0.5% short,
and the worst 2.7%. The search was mended after one of those trials, so others may do worse.

## The file
It's JSON, and examples/platform.json is one to start from. Pressures are absolute. Fields that end
in `_sm3d` are whole numbers of standard cubic meters a day. A field with a default may be left out.

| Field | Meaning | Default |
|-|-|-|
| `separator_bar` | the pressure that everything flows into | |
| `lift_gas_bar` | the pressure that the compressors deliver to the wells | |
| `valve_step_sm3d` | the gas in one step of a valve | |
| `water_limit_sm3d` | the most water that the platform can handle | |
| `max_turns` | the most valves that the plan may set differently from today, 0 or more | no limit |
| `min_gain_sm3d` | the least gain in oil that's worth turning valves for, from 0 to 1,000,000,000 | any gain |
| `compressors` | a list, each with a `name` and a `capacity_sm3d` | |
| `fluid` | `oil_kg_m3`, `water_kg_m3`, `gas_gravity`, `liquid_viscosity_cp` | 850, 1030, 0.7, 1.5 |
| **`pipelines`** | a list, each with these: | none |
| `name`, `length_m`, `diameter_mm` | the diameter is the inner one | |
| `rise_m` | the total of its climbs, since going downhill wins little back | 0 |
| `temperature_c` | its average while flowing | 40 |
| `into` | the pipeline whose inlet it feeds | the separator |
| **`wells`** | a list, each with these: | |
| `name`, `depth_m`, `tubing_mm` | the vertical depth of the reservoir, and the inner diameter | |
| `length_m` | the length along the hole | `depth_m` |
| `injection_depth_m` | the vertical depth at which the gas goes in | `depth_m` |
| `temperature_c` | its average while flowing | 80 |
| `reservoir_bar` | the reservoir's pressure | |
| `productivity_sm3d_per_bar` | the liquid for each bar of drawdown | |
| `water_fraction` | the water's part of the liquid, from 0 to 1, with up to four places | |
| `gas_oil_ratio` | the reservoir's own gas, in Sm3 for each Sm3 of oil | |
| `min_injection_sm3d` | an open well gets more than this | |
| `max_injection_sm3d` | and no more than this | no limit |
| `pipeline` | the pipeline whose inlet it feeds | the separator |
| `steps_now` | its valve today, with 0 for shut. Every well needs it if any has it, or with `hold`, `max_turns` or `min_gain_sm3d` | not given |
| `hold` | `true` to keep it at `steps_now` in the plan | `false` |

## The model
It's a steady-state model: Vogel's inflow below the bubble point, Standing's and Papay's fluid
properties, drift-flux slip and Haaland's friction. It hasn't been matched to a real field, so
compare it with your well tests before you act on it. It doesn't model kicking off a dead well,
sonic flow or slugging in a riser. Set each well's minimum injection high enough to prevent casing
heading.

**Lift gas may be used to hold a well back.** There are no production chokes. So to meet the water
limit, a plan may give a well so much gas that friction slows it, which can be many times what lifts
it best. Setting the well's `max_injection_sm3d` stops that.

The water limit has no margin built in, and a plan may come right up to it.

## What's proved, and what's only tested
The search puts each plan that it considers through a check, and drops any that fails. So the rules
for a plan are checked on every run. It's proved that the check is just those rules, and that the
plan, every stage on the way to it and every stage of a cutback have passed it:
- Gas is in whole valve steps, and the total is within the sum of the compressors' capacities.
- Each well is either shut, with no gas and no flow, or flows with more gas than its minimum and no
  more than its maximum.
- The water, at the planned rates, is within the limit.
- Each open well is at a **stable flowing point**, by the model's pressures. It's within 0.05 bar of
  its back pressure. It has pressure to spare at 5% less flow and is short at 5% more, whether or
  not the pipelines respond. The casing is at least 5 bar above the tubing at its valve.
- Open wells that share pipelines are stable together, by the program's estimate: one more bar of
  back pressure wouldn't slow them enough to add another bar.

These are proved too. The solver is the part that finds the wells' rates for given valve settings.
- With 5,000 combinations or fewer, each one that respects the gas, the holds and `max_turns` goes to
  the solver. Of its answers that keep the rules, none has more oil than the plan that's found, or as
  much with fewer turns. There's "no plan" only if none keeps them.
- The same goes for the oil at the end of a cutback that has something to cut.
- A file without today's settings always gets a plan.
- On a platform of any size, the plan moves no held valve, and no more valves than `max_turns`. If
  today's settings keep the rules, there's a plan, and it has more oil or is today's settings.
- The plan that's found is the one printed, unless it's passed up for today's settings. That
  happens just when it turns a valve, today's settings keep the rules, and its printed gain is under
  `min_gain_sm3d`. Rounding never passes up a gain that reaches the minimum, and lets through only
  one that's within 0.1 Sm3/d of it.
- The line for a plan that's passed up has that plan's number of turns, its gain and the minimum.
- The stages on the way start from `steps_now` and end at the plan, and there are none only if it
  turns nothing. Each stage turns a valve, and no valve is turned twice.
- The list of rules that today's settings break is empty just when they keep them all.
- There's a cutback for each compressor, which ends within what the others can give. It's empty just
  when they're enough. Each stage turns a valve down and opens none, no valve is turned twice, and
  only the last stage turns several.
- The table for a cutback, or for the way to the plan, has a row for each turn of a valve and no
  other, stage by stage, with the right well, order, and steps from and to. A table of settings has
  each well's steps and gas.
- Each well, and each pipeline on its way to the separator, is joined just once to the pipeline that
  it names.

### Where the proofs stop
**That the solver finds a flowing point wherever there is one is only tested,** against a scan of the
pressure in one riser. The promise of the most oil rests on that, and so do "no plan" and whether
today's settings keep the rules. If it misses one, the report can shut a well that could flow, or say
that today's settings have no stable flow when they do. It's known to miss some where the lift gas
has only a few bar to spare (REVIEWS.md has a case). It gives one point for each combination, at the
faster of a well's stable rates, and in whole liters a day (NOTES.md has both rules).

The proofs cover the runs that finish, and don't rule out a crash. These jobs are only tested too:
- The pressures in a tubing, a casing and a pipeline, against textbook cases, and the back pressure
  at each well, against a plain walk down the pipelines. The proofs take these as given, along with
  the gas, oil and water that a well's setting and rate put into them.
- The estimate for wells that share pipelines, and that they really come back when they're disturbed
  together. The tests try every group of wells on small platforms, and follow the rates in time from
  5% above and below. It's a test of slopes, so it says nothing of a large upset, or of the moments
  while a valve is being turned.
- That the promise of the most oil also holds for a cutback with nothing to cut.
- That `min_gain_sm3d` changes nothing else. So it's only tested that the report is the same as
  without it unless a plan is passed up, and that the gain that's passed up is the one printed
  without it. The tests compare the two reports, on drawn platforms and on one of 60 wells.
- Which turn goes next on the way to the plan, which turns go together, and which rules today's
  settings are said to break.
- That the cheapest safe cut goes first, and that cuts go together only if none is safe alone.
- Reading the file, why a well is shut, and the report's other figures.
- Putting the report together: laying out the rows, and printing the right table or line under each
  heading. A test reads the printed settings, turns and cutbacks back on drawn platforms, follows
  them as an operator would, and checks the rules again at every stage.

A planned rate is proved to balance only to within 0.05 bar, and on some wells that much pressure
moves a lot of water. That the wells settle within 0.1 Sm3/d of the planned water is only tested, on
small platforms. So leave a margin in the water limit.

Above 5,000 combinations, all that's proved of the oil is that the plan has no less than today's
settings, if those keep the rules. The tests compare the search with trying everything on small
platforms.
