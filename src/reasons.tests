import ./balance { Setting }
import ./gain { weigh_gain }
import ./platform { Compressor, Pipeline, Platform, Well }
import ./samples { platform_of, set_today, tired_well }
import ./search { best_plan }
import ./survey { Move }

fn reasons_on(platform: Platform) -> List<Reason?> {
  network = Network(platform)
  decision = weigh_gain(network, best_plan(network))
  why_shut(network, decision.plan, decision.passed_up)
}

test "a well that's no use says why" {
  wells: List<Well> = [
    tired_well("Good"),
    Well { ..tired_well("Narrow"), min_injection_sm3d: 20_000, max_injection_sm3d: 25_000 },
    Well { ..tired_well("Empty"), reservoir_bar: 20.0 },
    Well { ..tired_well("Watered"), water_fraction: 1 },
  ]

  expect reasons_on(platform_of(wells)) == [none, :no_setting, :cannot_flow, :no_gain]
}

test "a well that loses to a better one says what ran out" {
  good = Well { ..tired_well("Good"), water_fraction: 0.1, max_injection_sm3d: 60_000 }
  roomy = platform_of([
    good,
    Well { ..tired_well("Poor"), water_fraction: 0.99, min_injection_sm3d: 40_000 },
  ])
  compressors: List<Compressor> = [Compressor { name: "K", capacity_sm3d: 60_000 }]
  expect reasons_on(roomy) == [none, none]
  expect reasons_on(Platform { ..roomy, compressors }) == [none, :no_gas]
  expect reasons_on(Platform { ..roomy, water_limit_sm3d: 200 }) == [none, :no_water_room]
  expect reasons_on(Platform { ..roomy, compressors, water_limit_sm3d: 200 }) == [none, :no_room]
}

test "a well that there's room for, and that would add oil, is blamed on the check" {
  move = Move { setting: Setting { well: 0, steps: 2 }, steps: 2, oil: 5.0, water: 10.0 }
  expect obstacle([move], Room { steps: 2, water: 10.0 }) == :borderline
}

test "a well that's held shut says so, whatever else is wrong with it" {
  held = Well { ..tired_well(), hold: true, max_injection_sm3d: each(15_000, 100_000) }
  expect reasons_on(Platform { ..set_today(platform_of([held]), [0]), max_turns: 0 }) == [:held]
}

test "the turns are blamed only if one more would open the well" {
  wells: List<Well> = [
    tired_well("Open"),
    tired_well("Good"),
    Well { ..tired_well("Empty"), reservoir_bar: 20.0 },
    Well { ..tired_well("Watered"), water_fraction: 1 },
    Well { ..tired_well("Greedy"), min_injection_sm3d: 150_000, max_injection_sm3d: none },
  ]

  stuck = Platform { ..set_today(platform_of(wells), [5, 0, 0, 0, 0]), max_turns: 0 }
  expect reasons_on(stuck) == [none, :no_turns, :cannot_flow, :no_gain, :no_gas]
  expect reasons_on(Platform { ..stuck, water_limit_sm3d: 600 })[1] == :no_water_room
}

test "a well that the last turn shuts isn't short of a turn" {
  wet = Well { ..tired_well(), water_fraction: 0.9 }
  flooded = Platform { ..set_today(platform_of([wet]), [5]), water_limit_sm3d: 10, max_turns: 1 }
  expect reasons_on(flooded) == [:no_water_room]
}

test "a small gain is blamed only if that well could be opened alone for more oil" {
  wells: List<Well> = [
    tired_well("Open"),
    tired_well("Good"),
    Well { ..tired_well("Worse"), water_fraction: 0.8 },
    Well { ..tired_well("Held"), hold: true },
    Well { ..tired_well("Narrow"), min_injection_sm3d: 20_000, max_injection_sm3d: 25_000 },
    Well { ..tired_well("Empty"), reservoir_bar: 20.0 },
    Well { ..tired_well("Watered"), water_fraction: 1 },
    Well { ..tired_well("Greedy"), min_injection_sm3d: 150_000, max_injection_sm3d: none },
  ]

  left = Platform {
    ..set_today(platform_of(wells), [5, 0, 0, 0, 0, 0, 0, 0]),
    max_turns: each<Size?>(none, 1),
    min_gain_sm3d: 10_000,
  }

  expect reasons_on(left)
    == [none, :small_gain, :small_gain, :held, :no_setting, :cannot_flow, :no_gain, :no_gas]
  expect reasons_on(Platform { ..left, water_limit_sm3d: 600 })[1] == :no_water_room
}

test "a well that the passed-up plan opens with another's gas is still short of gas" {
  wells: List<Well> = [tired_well("Open"), tired_well("Shut")]
  left = Platform {
    ..set_today(platform_of(wells), [10, 0]),
    compressors: [Compressor { name: "K", capacity_sm3d: 100_000 }],
    min_gain_sm3d: 10_000,
  }

  expect best_plan(Network(left)).steps() == [5, 5]
  expect reasons_on(left) == [none, :no_gas]
}

test "a small gain is blamed where just one of a fine valve's settings would add oil" {
  // With less gas it costs its neighbor more than it gives, and with more it makes too much water.
  wet = Well { ..tired_well("Wet"), water_fraction: 0.85, pipeline: "P" }
  held = Well { ..tired_well("Held"), hold: true, pipeline: "P" }
  narrow = Platform {
    ..set_today(platform_of([held, wet]), [500, 0]),
    pipelines: [Pipeline { name: "P", length_m: 3000.0, diameter_mm: 100.0, into: none }],
    valve_step_sm3d: 100,
    water_limit_sm3d: 418,
    min_gain_sm3d: 1,
  }

  expect reasons_on(narrow) == [none, :small_gain]
}
