import ./balance { Setting }
import ./platform { Compressor, Pipeline, Platform, Well }
import ./samples { deep_water_platform, platform_of, random_platform, tired_well }
import ./search { best_plan }

fn steps_of(plan: Plan) -> List<Size> { plan.points.map(point => point.steps) }

fn plan_at(network: Network, steps: [Size]) -> Plan {
  settings = List.filled_by(steps.size, well => Setting { well, steps: steps[well] })
  var curves = Curves()
  curves.prepare(network, settings)
  rebalance(network, curves, plan.all_shut(network), settings) else panic("it settles")
}

test "losing the only compressor shuts every well, the wettest first" {
  wells: List<Well> = [tired_well("A"), Well { ..tired_well("B"), water_fraction: 0.9 }]
  network = Network(platform_of(wells))
  [cutback] = cutbacks(network, best_plan(network)) else panic("there's one compressor")
  expect cutback.stages.map(stage => steps_of(stage)) == [[10, 0], [0, 0]]
}

test "there's nothing to cut if the other compressors are enough" {
  spare = ["K1", "K2"].map(name => Compressor { name, capacity_sm3d: 100_000 })
  network = Network(Platform { ..platform_of([tired_well()]), compressors: spare })
  expect cutbacks(network, best_plan(network)).map(cutback => cutback.stages.size) == [0, 0]
}

test "a cheap cut has to wait if it would let a wet neighbor pass the water limit" {
  // Beside its oil, the dry well sends so much gas down the line that it holds the wet one back.
  dry = Well {
    ..tired_well("Dry"),
    water_fraction: 0,
    gas_oil_ratio: 1500.0,
    productivity_sm3d_per_bar: 1.0,
    pipeline: "P",
  }

  wet = Well { ..tired_well("Wet"), pipeline: "P" }
  var described = Platform {
    ..platform_of([dry, wet]),
    pipelines: [Pipeline { name: "P", length_m: 3000.0, diameter_mm: 150.0, into: none }],
  }

  now = plan_at(Network(described), [10, 2])
  roomy = cut_back(Network(described), now, 0)
  expect roomy.stages.map(stage => steps_of(stage)) == [[0, 2], [0, 0]]

  described.water_limit_sm3d = now.water(described).ceil_div(plan.units_per_sm3)
  tight = cut_back(Network(described), now, 0)
  expect tight.stages.map(stage => steps_of(stage)) == [[10, 0], [0, 0]]
}

test "a cheap cut has to wait if its gas is what keeps a neighbor flowing up their riser" {
  gassy = Well { ..tired_well("Gassy"), productivity_sm3d_per_bar: 1.0, pipeline: "R" }
  weak = Well { ..tired_well("Weak"), reservoir_bar: 170.0, pipeline: "R" }
  riser = Pipeline { name: "R", length_m: 600.0, rise_m: 600.0, diameter_mm: 200.0, into: none }
  network = Network(Platform { ..platform_of([gassy, weak]), pipelines: [riser] })
  expect steps_of(plan_at(network, [0, 2])) == [0, 0]

  cutback = cut_back(network, plan_at(network, [10, 2]), 0)
  expect cutback.stages.map(stage => steps_of(stage)) == [[10, 0], [0, 0]]
}

test "each stage frees gas within the water limit, and no valve is turned twice" {
  set_time_limit(120s)
  network = Network(random_platform(u64(each(0..30)), 6, 6))
  platform = network.platform
  start = best_plan(network)
  for index, cutback in cutbacks(network, start) {
    var before = copy start, turned = Set<Size>()
    for stage in cutback.stages {
      expect stage.gas(platform) < before.gas(platform)
      expect stage.water(platform) <= platform.water_limit_sm3d * plan.units_per_sm3
      for well, point in stage.points {
        if point.steps == before.points[well].steps { continue }
        expect not turned.has(well)
        turned.add(well)
      }

      before = stage
    }

    expect before.gas(platform) <= platform.compressors[1 - index].capacity_sm3d
  }
}

// The oil lost for each Sm3 of gas that's freed, if just this valve is turned. It's none if that
// would kill a well or break a rule.
fn price_of_cut(network: Network, now: Plan, well: Size, to: Size) -> F64? {
  platform = network.platform
  var steps = steps_of(now)
  steps[well] = to
  next = plan_at(network, steps)
  if steps_of(next) != steps or not is_allowed(network, now.gas(platform), next) { return none }
  F64(now.oil(platform) - next.oil(platform)) / F64(now.gas(platform) - next.gas(platform))
}

test "the cheapest safe cut goes first, and cuts go together only if none is safe alone" {
  set_time_limit(120s)
  network = Network(
    each(
      random_platform(u64(each(0..10)), 5, 4),
      // Cuts kill neighbors on these.
      deep_water_platform(u64(each(58, 170, 253, 345, 593, 672)), 5),
    )
  )

  start = best_plan(network)
  for cutback in cutbacks(network, start) {
    target = steps_of(cutback.stages.last() else continue)
    var now = copy start
    for stage in cutback.stages {
      wells = List.filled_by(target.size, well => Size(well))
      waiting = wells.filter(well => now.points[well].steps != target[well])
      turned = waiting.filter(well => stage.points[well].steps == target[well])
      safe = waiting.filter_map(well => (well, try price_of_cut(network, now, well, target[well])))
      expect turned == if safe.min_by(cut => cut.1) is some(cut) { [cut.0] } else { waiting }
      now = stage
    }
  }
}
