import ./plain { field_of, tuned_to }
import ./platform { Pipeline }
import ./samples { platform_of, tired_well }

// The liters at which `surplus` changes sign, which it does once between `low` and `high` Sm3/d.
fn crossing(low: F64, high: F64, surplus: fn(F64) -> F64) -> Size {
  var near = low, far = high
  for _ in 0..50 {
    middle = (near + far) / 2.0
    if (surplus(middle) > 0.0) == (surplus(low) > 0.0) { near = middle } else { far = middle }
  }

  (near * 1000.0).to_int(0, 1 << 40) else panic("a rate")
}

// The point at which the network's first well balances the separator.
fn balanced(network: Network, steps: Size, low: F64 = 300.0, high: F64 = 2000.0) -> Point {
  gas = F64(steps * network.platform.valve_step_sm3d)
  liters = crossing(low, high, liquid => {
    network.models[0].wellhead_bar(gas, liquid) - network.platform.separator_bar
  })

  Point { steps, liters }
}

test "gas may reach what's available, and no more" {
  network = Network(platform_of([tired_well("A"), tired_well("B")]))
  plan = Plan { points: [balanced(network, 4), balanced(network, 6)] }
  expect is_allowed(network, 100_000, plan)
  expect not is_allowed(network, 99_999, plan)
}

test "an open well gets more than its minimum, and at most its maximum" {
  well = Well { ..tired_well(), min_injection_sm3d: 40_000, max_injection_sm3d: 70_000 }
  network = Network(platform_of([well]))
  steps = each(4..=8)
  expect is_allowed(network, 200_000, Plan { points: [balanced(network, steps)] })
    == (5 <= steps <= 7)
}

test "a shut well has no gas and no flow" {
  network = Network(platform_of([tired_well()]))
  expect is_allowed(network, 0, all_shut(network))
  expect not is_allowed(network, 200_000, Plan { points: [Point { steps: 0, liters: 500_000 }] })
  expect not is_allowed(network, 200_000, Plan { points: [Point { steps: 5, liters: 0 }] })
  expect not is_allowed(network, 200_000, Plan { points: [] })
}

test "water may not pass the limit by even a part of a Sm3" {
  platform = platform_of([tired_well()])
  plan = Plan { points: [balanced(Network(platform), 5)] }
  water = plan.points[0].liters * 7 / 10_000
  expect is_allowed(Network(Platform { ..platform, water_limit_sm3d: water + 1 }), 50_000, plan)
  expect not is_allowed(Network(Platform { ..platform, water_limit_sm3d: water }), 50_000, plan)
}

test "a rate that doesn't balance is refused" {
  network = Network(platform_of([tired_well()]))
  point = Point { steps: 5, liters: balanced(network, 5).liters + each(-3000, 3000) }
  expect not is_allowed(network, 200_000, Plan { points: [point] })
}

test "a rate that ignores the pipeline's back pressure is refused" {
  piped = Platform {
    ..platform_of([Well { ..tired_well(), pipeline: "P" }]),
    pipelines: [Pipeline { name: "P", length_m: 2000.0, diameter_mm: 150.0, into: none }],
  }

  network = Network(piped)
  expect not is_allowed(network, 200_000, Plan { points: [balanced(network, 5)] })
}

test "of a gassy well's two balanced rates, only the higher is allowed" {
  well = Well { ..tired_well(), gas_oil_ratio: 300.0, water_fraction: 0.3, min_injection_sm3d: 0 }
  network = Network(Platform { ..platform_of([well]), valve_step_sm3d: 1000, separator_bar: 45.0 })
  expect is_allowed(network, 1000, Plan { points: [balanced(network, 1, 300.0, 1000.0)] })
  expect not is_allowed(network, 1000, Plan { points: [balanced(network, 1, 50.0, 300.0)] })
}

test "a well that's steady by itself is refused where its riser would load up" {
  well = Well {
    ..tired_well(),
    depth_m: 1.0,
    reservoir_bar: 140.0,
    gas_oil_ratio: 300.0,
    water_fraction: 0.3,
    min_injection_sm3d: 0,
    pipeline: "R",
  }

  riser = Pipeline { name: "R", length_m: 2000.0, rise_m: 2000.0, diameter_mm: 150.0, into: none }
  network = Network(Platform { ..platform_of([well]), valve_step_sm3d: 1000, pipelines: [riser] })
  model = network.models[0]
  (low, high, is_stable) = each((10.0, 400.0, false), (400.0, 2500.0, true))
  liters = crossing(low, high, liquid => {
    back_bar = network.systems[0].pressures([model.stream(1000.0, liquid)])[1]
    model.wellhead_bar(1000.0, liquid) - back_bar
  })

  point = Point { steps: 1, liters }
  expect low + 1.0 < point.sm3d() < high - 1.0
  expect model.can_hold(1000.0, point.sm3d())
  expect is_allowed(network, 1000, Plan { points: [point] }) == is_stable
}

// The gas and the water are plentiful, so only a rule about a well can refuse the plan.
fn is_allowed_on(platform: Platform, plan: Plan) -> Bool {
  is_allowed(
    Network(Platform { ..platform, water_limit_sm3d: 1_000_000 }),
    10_000_000,
    plan,
  ) catch _ {
    panic("its pipelines lead to the separator")
  }
}

// With one step of gas, it's steady at a high rate and loads up at a low one.
fn gassy_well(name: Str, pipeline: Str? = none) -> Well {
  Well {
    ..tired_well(name),
    gas_oil_ratio: 300.0,
    water_fraction: 0.3,
    min_injection_sm3d: 0,
    pipeline,
  }
}

fn at_rates(rates: [F64]) -> Plan {
  Plan {
    points: rates.map(rate => Point {
      steps: 1,
      liters: (rate * 1000.0).to_int_clamped(1, 1 << 40),
    }),
  }
}

test "one unsteady well spoils a plan, wherever it's listed and whatever is shut" {
  platform = platform_of(["A", "B", "C", "D"].map(name => gassy_well(name)))
  var plan = at_rates([800.0; 4])
  spoiled = each(0..4)
  plan.points[(spoiled + each(1..4)) % 4] = shut
  expect is_allowed_on(tuned_to(platform, plan), plan)

  plan.points[spoiled].liters = 50_000
  expect not is_allowed_on(tuned_to(platform, plan), plan)
}

test "a well's pressure may miss its pipeline's by 0.05 bar, and no more" {
  plan = at_rates([1500.0])
  miss_bar = each(-0.051, -0.049, 0.049, 0.051)
  expect is_allowed_on(tuned_to(platform_of([gassy_well("A")]), plan, miss_bar), plan)
    == (miss_bar.abs() < 0.05)
}

test "a well that balances is refused if the lift gas can't get into it" {
  platform = platform_of([tired_well()])
  plan = Plan { points: [balanced(Network(platform), 5)] }
  expect is_allowed_on(platform, plan)
  expect not is_allowed_on(Platform { ..platform, lift_gas_bar: 90.0 }, plan)
}

test "a well that only its pipeline's friction keeps from loading up is refused" {
  narrow = Pipeline { name: "P", length_m: 3000.0, diameter_mm: 40.0, into: none }
  plan = at_rates([100.0])
  piped = Platform {
    ..platform_of([gassy_well("A", "P")]),
    pipelines: [narrow],
    lift_gas_bar: 400.0,
  }

  platform = tuned_to(piped, plan)
  expect Network(platform).models[0].lets_gas_in(100.0)
  field = field_of(platform, plan)
  expect field.surpluses([95.0])[0] > 0.1 and field.surpluses([105.0])[0] < -0.1
  expect not is_allowed_on(platform, plan)
}

test "on a flat curve, a slower rate has to leave pressure to spare, and a faster one too little" {
  // At this rate, 5% changes the wellhead's pressure by less than the 0.05 bar that it may miss by.
  well = Well { ..gassy_well("A"), depth_m: 1.0, productivity_sm3d_per_bar: 200.0 }
  plan = at_rates([100.0])
  miss_bar = each(-0.04, 0.0, 0.04)
  expect is_allowed_on(tuned_to(platform_of([well]), plan, miss_bar), plan) == (miss_bar == 0.0)
}
