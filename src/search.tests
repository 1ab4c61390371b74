import ./balance { Curves, balance }
import ./curve { Curve, trace_curve }
import ./cutback { cutbacks }
import ./plain { field_of, rates_of }
import ./platform { Compressor, Pipeline, Well }
import ./samples {
  case_file, deep_water_platform, platform_of, random_platform, tired_well, weak_wells_platform,
}

fn steps_of(plan: Plan) -> List<Size> { plan.points.map(point => point.steps) }

// What the climbs find by themselves. Large platforms rely on them, but only small ones can show
// how well they do.
fn climbed(network: Network, gas: Int, highest: [Size]) -> Plan {
  var surveyor = Surveyor(highest)
  explore(network, Limits { gas, highest }, edit surveyor)
}

// The climbs have to find it too.
fn best_steps(platform: Platform) -> List<Size> {
  network = Network(platform)
  plan = best_plan(network)
  expect climbed(network, platform.gas_capacity(), highest_steps(platform)) == plan
  steps_of(plan)
}

test "like wells get like shares" {
  expect best_steps(platform_of([tired_well("A"), tired_well("B")])) == [10, 10]
}

test "a valve with no maximum may take all of the compressors' gas" {
  well = Well { ..tired_well(), tubing_mm: 150.0, max_injection_sm3d: none }
  expect best_steps(platform_of([well])) == [20]
}

test "a bigger compressor doesn't shut a well whose valve has no maximum" {
  well = Well { ..tired_well(), min_injection_sm3d: 0, max_injection_sm3d: none }
  compressor = Compressor { name: "K", capacity_sm3d: each(200_000, 1_000_000, 30_000_000) }
  platform = Platform {
    ..platform_of([well]),
    valve_step_sm3d: 1000,
    water_limit_sm3d: 320,
    compressors: [compressor],
  }

  expect best_steps(platform) == [23]
}

test "gas is left over when more would only add friction" {
  [steps] = best_steps(platform_of([Well { ..tired_well(), tubing_mm: 50.0 }])) else panic("a well")
  expect 2 <= steps < 10
}

test "a well that gives only water stays shut" {
  expect best_steps(platform_of([Well { ..tired_well(), water_fraction: 1 }])) == [0]
}

test "a well that would give less than 0.1 Sm3/d stays shut" {
  well = Well { ..tired_well(), reservoir_bar: 180.0, productivity_sm3d_per_bar: 0.002 }
  expect 100 <= best_plan(Network(platform_of([well]))).points[0].liters < 200
  weaker = Well { ..well, reservoir_bar: 160.0, productivity_sm3d_per_bar: 0.001 }
  expect best_steps(platform_of([weaker])) == [0]
}

test "a well whose back pressure is near the most that it can stand is opened" {
  well = Well {
    ..tired_well(),
    reservoir_bar: 160.0,
    gas_oil_ratio: 300.0,
    water_fraction: 0.3,
    min_injection_sm3d: 0,
    max_injection_sm3d: 1000,
  }

  platform = Platform { ..platform_of([well]), valve_step_sm3d: 1000, separator_bar: 34.697 }
  expect best_steps(platform) == [1]
}

test "a gassy well gives no less when the separator's pressure is lowered" {
  well = Well { ..tired_well(), reservoir_bar: 280.0, gas_oil_ratio: 400.0, water_fraction: 0.3 }
  [high, low] = [5.0, 2.0].map(separator_bar => {
    best_plan(Network(Platform { ..platform_of([well]), separator_bar })).points[0].liters
  }) else panic("two plans")

  expect low >= high > 1_000_000
}

test "wells that can only flow up their riser together are opened together" {
  well = Well { ..tired_well(), reservoir_bar: 170.0, max_injection_sm3d: 60_000, pipeline: "R" }
  riser = Pipeline { name: "R", length_m: 1000.0, rise_m: 1000.0, diameter_mm: 250.0, into: none }
  expect best_steps(Platform { ..platform_of([well]), pipelines: [riser] }) == [0]

  twins = platform_of([well, Well { ..well, name: "Twin" }])
  expect best_steps(Platform { ..twins, pipelines: [riser] }) == [6, 6]
}

test "three wells are opened together where no two have gas enough for their riser" {
  well = Well { ..tired_well(), reservoir_bar: 170.0, max_injection_sm3d: 40_000, pipeline: "R" }
  riser = Pipeline { name: "R", length_m: 1000.0, rise_m: 1000.0, diameter_mm: 250.0, into: none }
  wells = ["A", "B", "C"].map(name => Well { ..well, name })
  expect best_steps(Platform { ..platform_of(wells.first_items(2)), pipelines: [riser] }) == [0, 0]
  expect best_steps(Platform { ..platform_of(wells), pipelines: [riser] }) == [4, 4, 4]
}

test "with no gas, no water handling or no wells, nothing flows" {
  platform = platform_of([tired_well()])
  expect best_steps(Platform { ..platform, compressors: [] }) == [0]
  expect best_steps(Platform { ..platform, water_limit_sm3d: 0 }) == [0]
  expect best_steps(platform_of([])) == []
}

// The most oil of any allowed plan, found by trying every combination of steps up to `highest`.
fn most_oil(network: Network, gas: Int, highest: [Size]) -> Int {
  platform = network.platform
  var curves = Curves(), most = 0
  for well, top in highest {
    curves.prepare(network, List.filled_by(top + 1, steps => Setting { well, steps }))
  }

  var steps = List.filled(highest.size, Size(0))
  loop {
    if steps.sum() * platform.valve_step_sm3d <= gas {
      var plan = all_shut(network)
      for system in network.systems {
        points = balance(network, curves, system, system.members.map(member => steps[member.well]))
          else panic("the system should settle")
        for at, member in system.members { plan.points[member.well] = points[at] }
      }

      if plan.oil(platform) > most and is_allowed(network, gas, plan) { most = plan.oil(platform) }
    }

    next = List.filled_by(steps.size, at => steps[at] < highest[at]).find(true) else return most
    steps[..next].fill(0)
    steps[next] += 1
  }
}

fn expect_the_best(seed: Int, wells: Size, settings: Size) {
  network = Network(random_platform(u64(seed), wells, settings))
  platform = network.platform
  most = most_oil(network, platform.gas_capacity(), List.filled(wells, settings))
  expect best_plan(network).oil(platform) == most
  expect climbed(network, platform.gas_capacity(), highest_steps(platform)).oil(platform) == most
}

test "on small platforms, it finds as much oil as trying everything does" {
  set_time_limit(120s)
  expect_the_best(each(0..60), 4, 4)
}

test "it finds the best plan where the first wells that it opens crowd out better ones" {
  set_time_limit(120s)
  expect_the_best(each(24, 61, 103, 105), 5, 6)
}

// Here two valves' effects are far from adding up, so the climbs miss the best on a few.
test "under a tall riser, the climbs don't shut every well if some could flow, and lose little" {
  set_time_limit(120s)
  var found = 0, possible = 0
  for seed in 0..60 {
    network = Network(weak_wells_platform(u64(seed), 3))
    platform = network.platform
    plan = climbed(network, platform.gas_capacity(), highest_steps(platform))
    (gas, planned) = (plan.gas(platform) * 3 / 4, steps_of(plan))
    for (chosen, most) in [
      (plan, most_oil(network, platform.gas_capacity(), [4, 4, 4])),
      (climbed(network, gas, planned), most_oil(network, gas, planned)),
    ] {
      expect (chosen.oil(platform) > 0) == (most > 0)
      found += chosen.oil(platform)
      possible += most
    }
  }

  expect found * 100 >= possible * 99
}

test "the climbs start a cutback from the company that gives the most oil" {
  network = Network(platform.parse(case_file("company_order.json")))
  expect steps_of(climbed(network, 120_000, [4, 4, 4])) == [4, 0, 2]
}

test "with no maximums and gas to spare, the climbs do as well as trying every modest setting" {
  set_time_limit(120s)
  (wells, settings) = each<(Size, Size)>((1, 60), (2, 12))
  var drawn = random_platform(u64(each(0..25)), wells, settings)
  drawn.compressors = [Compressor { name: "K", capacity_sm3d: 6_000_000 }]
  for edit well in drawn.wells { well.max_injection_sm3d = none }
  network = Network(drawn)
  expect climbed(network, drawn.gas_capacity(), highest_steps(drawn)).oil(drawn)
    >= most_oil(network, drawn.gas_capacity(), List.filled(wells, settings))
}

test "with half the gas, it finds as much oil as trying every way to turn valves down does" {
  set_time_limit(120s)
  network = Network(random_platform(u64(each(0..40)), 5, 6))
  plan = best_plan(network)
  (gas, planned) = (plan.gas(network.platform) / 2, steps_of(plan))
  most = most_oil(network, gas, planned)
  expect best_reduction(network, plan, gas).oil(network.platform) == most
  expect climbed(network, gas, planned).oil(network.platform) == most
}

test "each cutback ends with as much oil as the other compressor's gas allows" {
  set_time_limit(120s)
  network = Network(random_platform(u64(each(0..10)), 4, 4))
  platform = network.platform
  plan = best_plan(network)
  for index, cutback in cutbacks(network, plan) {
    gas_left = platform.compressors[1 - index].capacity_sm3d
    expect (cutback.stages.last() else plan).oil(platform)
      == most_oil(network, gas_left, steps_of(plan))
  }
}

test "with few combinations, no allowed plan beats the plan, or the end of a cutback" {
  set_time_limit(120s)
  seed = u64(each(0..40))
  network = Network(
    each(weak_wells_platform(seed, 3), deep_water_platform(seed, 3), random_platform(seed, 3, 4))
  )

  platform = network.platform
  plan = best_plan(network)
  expect plan.oil(platform) == most_oil(network, platform.gas_capacity(), [4, 4, 4])
  for index, cutback in cutbacks(network, plan) {
    gas_left = platform.compressors[1 - index].capacity_sm3d
    expect (cutback.stages.last() else plan).oil(platform)
      == most_oil(network, gas_left, steps_of(plan))
  }
}

// The plans in which wells on one riser balance at these steps. It tries the riser at pressures
// all the way up to the most that they can stand, so it doesn't rely on the program's solver.
fn scanned_plans(network: Network, curves: [Curve?], steps: [Size]) -> List<Plan> {
  if curves.count(curve => curve is not none) < steps.count(each => each > 0) { return [] }
  top = curves.filter_map(curve => curve?.highest_bar()).min() else return []
  bars = List.filled_by(
    101,
    at => top - (top - network.platform.separator_bar) * (F64(at) / 100.0).powi(2),
  )
  heavy = bars.map(bar => is_heavier_than(network, plan_against(curves, steps, bar), bar))
  List.filled_by(100, at => at).filter(at => heavy[at] != heavy[at + 1]).map(at => {
    var near = bars[at], far = bars[at + 1]
    for _ in 0..20 {
      bar = (near + far) / 2.0
      is_heavy = is_heavier_than(network, plan_against(curves, steps, bar), bar)
      if is_heavy == heavy[at] { near = bar } else { far = bar }
    }

    plan_against(curves, steps, near)
  })
}

fn plan_against(curves: [Curve?], steps: [Size], bar: F64) -> Plan {
  Plan {
    points: List.filled_by(steps.size, well => {
      liters =
        ((curves[well]?.liquid_at(bar) else 0.0) * 1000.0).round().to_int() else panic("a rate")
      plan.Point { steps: steps[well], liters }
    }),
  }
}

fn is_heavier_than(network: Network, plan: Plan, bar: F64) -> Bool {
  riser = network.systems[0]
  riser.pressures(plan.streams(network, riser))[1] > bar
}

fn on_one_riser(take drawn: Platform) -> Platform {
  drawn.pipelines.truncate(1)
  for edit well in drawn.wells { well.pipeline = drawn.pipelines[0].name }
  drawn.compressors = [Compressor { name: "K", capacity_sm3d: 1_000_000 }]
  Platform { ..drawn, water_limit_sm3d: 100_000 }
}

// From 16 on, the weak wells include one that only just flows at some setting. The gassy ones have
// a balance that's only just stable, which a solver is slow to reach.
test "wherever a scan of the riser's pressure finds an allowed plan, the search gives as much" {
  set_time_limit(120s)
  drawn = each(
    weak_wells_platform(u64(each(1, 3, 6, 16, 46, 103, 179, 292)), 3),
    deep_water_platform(1164, 3),
  )

  network = Network(on_one_riser(drawn))
  platform = network.platform
  gas = platform.gas_capacity()
  traced = network.models.map(model => List.filled_by(5, steps => {
    if steps == 0 { return none }
    trace_curve(model, F64(steps * platform.valve_step_sm3d), platform.separator_bar)
  }))

  for number in 0..125 {
    steps = [number % 5, number / 5 % 5, number / 25].map(digit => Size(digit))
    for plan in scanned_plans(
      network,
      List.filled_by(3, well => copy traced[well][steps[well]]),
      steps,
    ) {
      if not is_allowed(network, gas, plan) { continue }

      // Two solvers may differ by a few liters, so this allows 0.01 Sm3/d.
      expect best_reduction(network, plan, gas).oil(platform) >= plan.oil(platform) - 100_000
    }
  }
}

test "two wells are opened together where one of them only just flows" {
  var weak = weak_wells_platform(16, 3)
  _ = weak.wells.remove(1)
  for edit well in weak.wells { well.max_injection_sm3d = 90_000 }
  expect steps_of(best_plan(Network(weak))) == [3, 3]
}

// Weak wells with the least gas at which the best plan opens several of them.
fn barely_enough_gas(seed: u64) -> Platform {
  var weak = weak_wells_platform(seed, 3)
  for steps in 2..=12 {
    weak.compressors = [Compressor { name: "K", capacity_sm3d: steps * weak.valve_step_sm3d }]
    if best_plan(Network(weak)).points.count(point => point.steps > 0) >= 2 { return weak }
  }

  panic("with this seed, several wells can flow")
}

// That isn't promised, and fails on about 1 in 50 that are drawn like this. The climbs by
// themselves fall short on each of these.
test "with too many combinations, weak wells still give as much as they do with coarser valves" {
  set_time_limit(120s)
  coarse = barely_enough_gas(u64(each(33, 71, 86, 111, 145, 159)))
  fine = Platform { ..coarse, valve_step_sm3d: coarse.valve_step_sm3d / 10 }
  expect every_choice(fine, highest_steps(fine)) is none
  expect best_plan(Network(fine)).oil(fine) >= best_plan(Network(coarse)).oil(coarse)
}

// The rough look has to leave the first riser open, and the well beside them, to open the second.
test "weak wells are opened on each of two risers, beside a well that flows alone" {
  set_time_limit(120s)
  var twice = Platform { ..platform.parse(case_file("all_shut.json")), valve_step_sm3d: 5000 }
  twice.pipelines.push(Pipeline { ..twice.pipelines[0], name: "Other" })
  twice.wells += twice.wells.map(well => Well { ..well, name: "{well.name}2", pipeline: "Other" })
  twice.wells.push(Well { ..tired_well(), water_fraction: 0.1, max_injection_sm3d: 20_000 })
  twice.compressors = [Compressor { name: "K", capacity_sm3d: 460_000 }]
  expect best_plan(Network(twice)).points.all(point => point.steps > 0)
}

test "weak wells take the gas from a poorer well elsewhere, if they need all of it to flow" {
  set_time_limit(120s)
  var crowded = Platform { ..platform.parse(case_file("all_shut.json")), valve_step_sm3d: 5000 }
  crowded.wells.push(Well { ..tired_well(), water_fraction: 0.95, productivity_sm3d_per_bar: 5.0 })
  expect best_plan(Network(crowded)).points.map(point => point.steps > 0)
    == [true, true, true, false]
}

// Three wells that only flow together, with 25, 20 and 10 choices up to 80 steps.
fn five_thousand_ways() -> Platform {
  var fine = Platform { ..platform.parse(case_file("all_shut.json")), valve_step_sm3d: 1000 }
  for well, least in [56_000, 61_000, 71_000] { fine.wells[well].min_injection_sm3d = least }
  fine
}

test "with just 5,000 combinations, the plan is still the best" {
  set_time_limit(120s)
  expect steps_of(best_plan(Network(five_thousand_ways()))) == [69, 71, 80]
}

test "a cutback counts only the steps up to the plan's, however many the valves have" {
  set_time_limit(120s)
  var roomy = five_thousand_ways()
  for edit well in roomy.wells { well.max_injection_sm3d = none }
  from = Plan { points: List.filled(3, plan.Point { steps: 80, liters: 1 }) }
  expect steps_of(best_reduction(Network(roomy), from, 220_000)) == [69, 71, 80]
}

test "a compressor can be spared if the plan leaves that much gas unused" {
  compressors = [("K1", 50_000), ("K2", 30_000)].map(((name, capacity_sm3d)) => Compressor {
    name,
    capacity_sm3d,
  })

  platform = Platform { ..platform_of([tired_well()]), compressors }
  steps = each(0..=8)
  expect can_spare_a_compressor(platform, Plan { points: [plan.Point { steps, liters: 1 }] })
    == (steps <= 5)
}

// No search has been seen to end at such a plan, so this makes one.
test "a plan that would give more oil if it were turned down doesn't stand" {
  narrow = Well { ..tired_well(), tubing_mm: 50.0, max_injection_sm3d: none }
  network = Network(platform_of([narrow]))
  var curves = Curves()
  curves.prepare(network, [Setting { well: 0, steps: 20 }])
  choked = balance.all_flowing(network, curves, [20]) else panic("it flows")
  limits = Limits { gas: 200_000, highest: [20] }
  expect fits(network, limits, choked)
  expect best_plan(network) != choked
  expect unbeaten_from_below(network, limits, choked) == best_plan(network)
}

test "in each plan and stage, the wells come back when they're all disturbed at once" {
  set_time_limit(120s)
  seed = u64(each(0..12))
  network = Network(each(random_platform(seed, 4, 4), deep_water_platform(seed, 4)))
  best = best_plan(network)
  for plan in [best] + cutbacks(network, best).flat_map(cutback => copy cutback.stages) {
    (field, planned) = (field_of(network.platform, plan), rates_of(plan))
    expect not field.can_run_away(planned)
    for factor in [0.95, 1.05] {
      for well, rate in field.after_disturbance(planned, factor) {
        expect rate.is_near(planned[well], 0.01 * planned[well])
      }
    }
  }
}

// The check lets a pressure miss by 0.05 bar, which on a flat curve is worth far more than this.
test "where the wells really settle, they give within 0.1 Sm3/d of the planned water" {
  set_time_limit(120s)
  var drawn = random_platform(u64(each(0..20)), 3, 4)
  for edit well in drawn.wells { well.productivity_sm3d_per_bar *= 5.0 }
  drawn.water_limit_sm3d *= 3
  plan = best_plan(Network(drawn))
  var water = 0.0
  for well, rate in field_of(drawn, plan).after_disturbance(rates_of(plan), 1.0) {
    water += rate * F64(drawn.wells[well].water_fraction.units) / 10_000.0
  }

  expect water.is_near(F64(plan.water(drawn)) / 10_000_000.0, 0.1)
}
