import ./samples { platform_of, tired_well }

fn model_of(well: Well) -> Model { Model(platform_of([well]), well) }

test "above the bubble point, the drawdown is the rate over the productivity" {
  expect model_of(tired_well()).bottom_bar(1000.0) == 150.0
}

test "saturated oil follows Vogel's curve, and water stays on a straight line" {
  well = Well { ..tired_well(), gas_oil_ratio: 400.0, water_fraction: each(0, 0.5, 1) }
  model = model_of(well)
  part = each(0.1, 0.5, 0.9)
  oil = 20.0 * 200.0 / 1.8 * (1.0 - 0.2 * part - 0.8 * part * part)
  water = 20.0 * 200.0 * (1.0 - part)
  liquid = oil * (1.0 - model.water_fraction) + water * model.water_fraction
  expect model.bottom_bar(liquid).is_near(200.0 * part, 1e-6)
  expect model.bottom_bar(model.rate_bound()) == 0.0
}

test "a tired well reaches the separator only with gas" {
  model = model_of(tired_well())
  expect model.wellhead_bar(0.0, each(10.0, 100.0, 500.0, 1000.0)) < 15.0
  expect model.wellhead_bar(50_000.0, 500.0) > 15.0
}

test "a shallower valve and a longer hole both cost pressure" {
  worse = each(
    Well { ..tired_well(), injection_depth_m: 1500.0 },
    Well { ..tired_well(), length_m: 4000.0 },
  )

  expect model_of(worse).wellhead_bar(50_000.0, 600.0)
    < model_of(tired_well()).wellhead_bar(50_000.0, 600.0)
}

test "a gassy well can't be held at a low rate, where it loads up" {
  model = model_of(Well { ..tired_well(), gas_oil_ratio: 300.0, water_fraction: 0.3 })
  expect not model.can_hold(1000.0, 50.0)
  expect model.can_hold(1000.0, 800.0)
}

test "a well can't be held where the compressors can't push gas into it" {
  weak = Platform { ..platform_of([]), lift_gas_bar: 90.0 }
  expect model_of(tired_well()).can_hold(50_000.0, 600.0)
  expect not Model(weak, tired_well()).can_hold(50_000.0, 600.0)
}

test "the casing's pressure at the valve is the compressors', plus the weight of the gas above" {
  depth_m = each(1000.0, 2500.0)
  model = model_of(Well { ..tired_well(), injection_depth_m: depth_m })

  // The barometric formula, for gas of 20.3 g/mol at 353 K with a compressibility of 0.86.
  expected = 180.0 * (0.0203 * 9.80665 * depth_m / (0.86 * 8.314 * 353.15)).exp()
  expect model.casing_bar.is_near(expected, 1.0)
}

test "the casing's pressure has to be 5 bar above the tubing's" {
  // The valve is at the bottom, where 600 Sm3/d leaves 170 bar.
  casing_bar = each(170.0, 174.9, 175.0)
  expect Model { ..model_of(tired_well()), casing_bar }.can_hold(50_000.0, 600.0)
    == (casing_bar == 175.0)
}

test "a valve above the reservoir has only the pressure that's left at its own depth" {
  model = model_of(Well { ..tired_well(), water_fraction: 1, injection_depth_m: 2000.0 })
  column_bar = 1030.0 * 9.80665 * 500.0 / 100_000.0
  expect model.valve_bar(20.0).is_near(199.0 - column_bar, 0.05)
}
