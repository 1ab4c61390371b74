import ./platform { Compressor, Pipeline, Platform, Well }
import ./samples { platform_of, set_today, tired_well }

fn today_on(platform: Platform, steps: [Size]) -> Plan {
  todays_plan(Network(set_today(platform, steps))) else panic("every well has steps_now")
}

fn broken_at(platform: Platform, steps: [Size]) -> List<Rule> {
  broken_rules(Network(platform), today_on(platform, steps))
}

test "there's no today unless the file gives one" {
  expect todays_plan(Network(platform_of([tired_well()]))) is none
}

test "each rule is broken just past its limit" {
  well = Well { ..tired_well(), min_injection_sm3d: 20_000, max_injection_sm3d: 110_000 }
  twins = platform_of([well, Well { ..well, name: "Twin" }])
  expect broken_at(twins, each([0, 0], [3, 11], [10, 10])) == []
  expect broken_at(twins, [10, 11]) == [:gas]
  expect broken_at(twins, each([2, 0], [0, 12])) == [:injection]

  water = today_on(twins, [5, 5]).water(twins) / units_per_sm3
  expect broken_at(Platform { ..twins, water_limit_sm3d: water + 1 }, [5, 5]) == []
  expect broken_at(Platform { ..twins, water_limit_sm3d: water }, [5, 5]) == [:water]
  expect broken_at(Platform { ..twins, water_limit_sm3d: 0 }, [12, 12])
    == [:gas, :injection, :water]
}

test "a dead well leaves its whole group unsolved, and no other, and water isn't judged" {
  dead = Well { ..tired_well("Dead"), reservoir_bar: 20.0, pipeline: "P" }
  described = Platform {
    ..platform_of([dead, Well { ..tired_well("Beside"), pipeline: "P" }, tired_well("Apart")]),
    pipelines: [Pipeline { name: "P", length_m: 2000.0, diameter_mm: 150.0, into: none }],
    water_limit_sm3d: 0,
  }

  expect today_on(described, [5, 5, 5]).points.map(point => (point.steps, point.liters > 0))
    == [(5, false), (5, false), (5, true)]
  expect broken_at(described, [5, 5, 5]) == [:stable_flow]
  expect broken_at(described, [0, 5, 5]) == [:water]
}

test "settings are solved even if there's no gas for them, however high they are" {
  described = Platform { ..platform_of([tired_well()]), compressors: List<Compressor>() }
  expect today_on(described, [5]).points[0].liters > 0
  expect broken_at(described, [1_000_000_000_000]) == [:gas, :injection, :stable_flow]
}
