import ./platform { Well }
import ./samples { platform_of, tired_well }

fn model_of(well: Well) -> Model { Model(platform_of([well]), well) }

test "each rate that's read off a curve is one that the well holds at that pressure" {
  model = model_of(Well {
    ..tired_well(),
    gas_oil_ratio: each(0.0, 50.0, 400.0),
    productivity_sm3d_per_bar: each(0.5, 20.0, 2000.0),
    tubing_mm: each(62.0, 124.0),
    injection_depth_m: each(2000.0, 2500.0),
  })

  gas = each(30_000.0, 90_000.0)
  curve = trace_curve(model, gas, 15.0) else panic("this well flows")
  for part in 0..=50 {
    bar = 15.0 + (curve.highest_bar() - 15.0) * F64(part) / 50.0
    liquid = curve.liquid_at(bar)
    expect model.wellhead_bar(gas, liquid).is_near(bar, 0.02)
    expect model.can_hold(gas, liquid * 1.000001)
  }
}

test "of two rates that balance, the curve has the higher, stable one" {
  model = model_of(Well { ..tired_well(), gas_oil_ratio: 300.0, water_fraction: 0.3 })
  bar = model.wellhead_bar(1000.0, 50.0)
  curve = trace_curve(model, 1000.0, 15.0) else panic("this well flows")
  expect 15.0 < bar < curve.highest_bar()
  expect curve.liquid_at(bar) > 500.0
}

test "there's no curve with too little gas, or against too much pressure" {
  expect trace_curve(model_of(tired_well()), 100.0, 15.0) is none
  expect trace_curve(model_of(tired_well()), 50_000.0, 190.0) is none
}

test "a well that gives just over 0.1 Sm3/d has a curve" {
  model = model_of(Well { ..tired_well(), reservoir_bar: 180.0, productivity_sm3d_per_bar: 0.001 })
  expect model.wellhead_bar(70_000.0, 0.105) > 15.0
  expect trace_curve(model, 70_000.0, 15.0) is not none
}

test "a well that gives just under 0.1 Sm3/d has none" {
  model = model_of(Well { ..tired_well(), reservoir_bar: 165.0, productivity_sm3d_per_bar: 0.001 })
  expect model.wellhead_bar(70_000.0, 0.09) > 15.0
  expect trace_curve(model, 70_000.0, 15.0) is none
}

test "wherever a well can be held, it has a curve that gives that rate" {
  set_time_limit(120s)
  model = model_of(Well {
    ..tired_well(),
    gas_oil_ratio: each(50.0, 300.0),
    water_fraction: 0.3,
    productivity_sm3d_per_bar: each(0.001, 5.0, 20.0, 200.0),
  })

  gas = each(1000.0, 30_000.0)
  var rates: List<F64> = [0.1001]
  while rates[rates.size - 1] < model.rate_bound() { rates.push(rates[rates.size - 1] * 1.004) }
  rates.retain(rate => model.wellhead_bar(gas, rate) >= 15.0 and model.can_hold(gas, rate))

  // The slowest are the easiest to miss.
  for rate in rates.first_items(6) + rates.last_items(1) {
    bar = model.wellhead_bar(gas, rate)
    curve = trace_curve(model, gas, bar)
    expect curve is some(found) and found.liquid_at(bar).is_near(rate, 0.001 * rate)
  }
}
