import ./leeway { leeway_of }
import ./platform { Compressor, Pipeline, Platform, Well }
import ./samples { platform_of, set_today, tired_well }
import ./survey { highest_steps }

// Expects any plan that's found to keep the rules.
fn repaired_today(platform: Platform) -> List<Size>? {
  network = Network(platform)
  leeway = leeway_of(platform)
  var surveyor = Surveyor(highest_steps(platform), leeway)
  today = leeway.valves.map(valve => valve.steps_now)
  found = try repaired(network, edit surveyor, platform.gas_capacity(), today, patience: 1000)
  expect plan.is_allowed(network, platform.gas_capacity(), found) and leeway.allows(found.steps())
  found.steps()
}

test "a valve that's out of range, or on a dead well, is shut, unless it's held" {
  dead = Well { ..tired_well("Dead"), reservoir_bar: 20.0 }
  var described = set_today(platform_of([tired_well("A"), dead, tired_well("B")]), [11, 5, 5])
  expect repaired_today(described) == [0, 0, 5]
  described.wells[each(0, 1)].hold = true
  expect repaired_today(described) is none
}

test "gas and water are both freed, by the only valves that can do it in so few turns" {
  var wells = List.filled(20, Well { ..tired_well(), water_fraction: 0.1 })
  wells[7].water_fraction = 0.9
  var steps = List.filled(20, Size(4))
  steps[13] = 10
  described = Platform {
    ..set_today(platform_of(wells), steps),
    compressors: [Compressor { name: "K", capacity_sm3d: 720_000 }],
    water_limit_sm3d: 2200,
  }

  expect repaired_today(Platform { ..described, max_turns: 1 }) is none
  (steps[7], steps[13]) = (0, 0)
  expect repaired_today(Platform { ..described, max_turns: 2 }) == steps
}

test "a neighbor is turned down if it overpowers a held well" {
  strong = Well { ..tired_well("A"), reservoir_bar: 400.0, injection_depth_m: 500.0, pipeline: "P" }
  weak = Well { ..tired_well("B"), reservoir_bar: 110.0, pipeline: "P", hold: true }
  line = Pipeline { name: "P", length_m: 3000.0, diameter_mm: 80.0, into: none }
  described = Platform { ..set_today(platform_of([strong, weak]), [6, 4]), pipelines: [line] }
  expect repaired_today(described) == [0, 4]
}

test "two neighbors are opened if a held well needs the gas of both to flow up its riser" {
  well = Well { ..tired_well(), reservoir_bar: 170.0, max_injection_sm3d: 40_000, pipeline: "R" }
  riser = Pipeline { name: "R", length_m: 1000.0, rise_m: 1000.0, diameter_mm: 250.0, into: none }
  wells: List<Well> = [Well { ..well, hold: true }, well, well]
  described = Platform { ..set_today(platform_of(wells), [4, 0, 0]), pipelines: [riser] }
  expect repaired_today(described)?.all(steps => steps > 0) == true
  expect repaired_today(Platform { ..described, max_turns: 1 }) is none
}
