import random
import ./plain { field_of, rates_of, tuned_to }
import ./plan { Point, is_allowed, shut }
import ./platform { Pipeline, Platform, Well }
import ./samples { platform_of, tired_well }

fn riser(name: Str, into: Str? = none) -> Pipeline {
  Pipeline { name, length_m: 1000.0, rise_m: 1000.0, diameter_mm: 200.0, into }
}

fn gassy_well(name: Str, productivity_sm3d_per_bar: F64, pipeline: Str) -> Well {
  Well {
    ..tired_well(name),
    depth_m: 1.0,
    productivity_sm3d_per_bar,
    gas_oil_ratio: 300.0,
    water_fraction: 0.3,
    min_injection_sm3d: 0,
    pipeline,
  }
}

fn balanced_at(take wells: List<Well>, take pipelines: List<Pipeline>, plan: Plan) -> Network {
  Network(tuned_to(Platform { ..platform_of(wells), valve_step_sm3d: 1000, pipelines }, plan))
}

// Whether each well comes back from 5% either way, if the others keep their rates.
fn is_each_steady_alone(platform: Platform, plan: Plan) -> Bool {
  field = field_of(platform, plan)
  for well, planned in rates_of(plan) {
    if planned == 0.0 { continue }
    for factor in [0.95, 1.05] {
      var rates = rates_of(plan)
      rates[well] = planned * factor
      if (field.surpluses(rates)[well] > 0.0) != (factor < 1.0) { return false }
    }
  }

  true
}

test "wells that each come back alone are refused if together they run away" {
  (count, productivity, is_stable) =
    each((2, 6.0, true), (2, 8.0, false), (5, 4.0, true), (5, 12.0, false))
  plan = Plan { points: List.filled(count, Point { steps: 1, liters: 200_000 / count }) }
  wells = List.filled_by(count, n => gassy_well("W{n}", productivity * 2.0 / F64(count), "R"))
  network = balanced_at(wells, [riser("R")], plan)
  expect is_each_steady_alone(network.platform, plan)

  planned = rates_of(plan)
  ended = field_of(network.platform, plan).after_disturbance(planned, 1.05)
  expect (ended[0] < planned[0] * 1.05) == is_stable
  expect is_allowed(network, 9000, plan) == is_stable
}

// Wells on a tree of risers, balanced at drawn rates, which may or may not be stable.
fn drawn_balance(seed: Int, is_one_riser: Bool) -> (Network, Plan) {
  var rng = random.new(u64(seed)), pipelines: List<Pipeline> = [riser("P0")]
  for n in 1..if is_one_riser { 1 } else { rng.between(2, 3) } {
    rise_m = if rng.chance(0.7) { 1000.0 * rng.float() } else { 0.0 }
    diameter_mm = F64(rng.between(80, 200))
    pipelines.push(Pipeline { ..riser("P{n}", "P{rng.below(n)}"), rise_m, diameter_mm })
  }

  var wells = List<Well>(), points = List<Point>()
  for n in 0..rng.between(2, 4) {
    well = gassy_well("W{n}", 1.0 + 7.0 * rng.float(), "P{rng.below(pipelines.size)}")
    wells.push(if rng.chance(0.25) { Well { ..well, gas_oil_ratio: 20.0 } } else { well })
    points.push(Point { steps: 1, liters: rng.between(20_000, 120_000) })
  }

  // A shut well may be listed anywhere, and changes nothing.
  at = rng.below(wells.size + 1)
  wells.insert(at, gassy_well("Shut", 1.0, "P0"))
  points.insert(at, shut)
  plan = Plan { points }
  (balanced_at(wells, pipelines, plan), plan)
}

fn highest_gain(network: Network, plan: Plan, factor: F64) -> F64 {
  loop_gains(network, plan, network.systems[0], factor).max_by(gain => gain) else 0.0
}

test "on one riser, the gain reaches 1 just when some group of wells can run away" {
  var runaways = 0
  for seed in 0..300 {
    (network, plan) = drawn_balance(seed, is_one_riser: true)
    can_run_away = field_of(network.platform, plan).can_run_away(rates_of(plan))
    expect (highest_gain(network, plan, 1.0001) >= 1.0) == can_run_away
    if can_run_away { runaways += 1 }
  }

  expect 30 <= runaways <= 270
}

test "on a tree of pipelines, no plan is allowed in which some group of wells can run away" {
  set_time_limit(120s)
  var allowed = 0, runaways = 0
  for seed in 0..1000 {
    (network, plan) = drawn_balance(seed, is_one_riser: false)
    if field_of(network.platform, plan).can_run_away(rates_of(plan)) {
      expect not is_allowed(network, 9000, plan)
      if is_each_steady_alone(network.platform, plan) { runaways += 1 }
    } else if is_allowed(network, 9000, plan) {
      allowed += 1
    }
  }

  // The draws reach both sides, and the check of one well at a time would miss these runaways.
  expect allowed >= 400 and runaways >= 250
}
