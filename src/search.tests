import ./platform { Platform, Well }
import ./samples { platform_of, tired_well }

fn best_steps(platform: Platform) -> List<Size> {
  best_plan(Network(platform)).points.map(point => point.steps)
}

test "like wells get like shares" {
  expect best_steps(platform_of([tired_well("A"), tired_well("B")])) == [10, 10]
}

test "gas is left over when more would only add friction" {
  [steps] = best_steps(platform_of([Well { ..tired_well(), tubing_mm: 50.0 }])) else panic("a well")
  expect 2 <= steps < 10
}

test "a well that gives only water stays shut" {
  expect best_steps(platform_of([Well { ..tired_well(), water_fraction: 1 }])) == [0]
}

test "with no gas, no water handling or no wells, nothing flows" {
  platform = platform_of([tired_well()])
  expect best_steps(Platform { ..platform, compressors: [] }) == [0]
  expect best_steps(Platform { ..platform, water_limit_sm3d: 0 }) == [0]
  expect best_steps(platform_of([])) == []
}
