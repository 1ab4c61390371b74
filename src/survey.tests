import ./curve
import ./platform { Well }
import ./samples { example_json, platform_of, tired_well }

test "a coarse valve is tried at every setting but its present one" {
  expect steps_to_try(3, 8, 5) == [0, 3, 4, 6, 7, 8]
  expect steps_to_try(1, 16, 0) == List.filled_by(16, index => Size(index + 1))
  expect steps_to_try(9, 8, 0) == []
}

test "a fine valve is tried at a few settings, including its ends and the next ones" {
  steps = steps_to_try(100, 100_000, 5000)
  expect steps.size < 50
  expect [0, 100, 4999, 5001, 100_000].all(each => steps.has(each))
}

test "a fine valve is tried at today's setting too, if that's within its range" {
  expect steps_to_try(100, 100_000, 5000, today: 77_777).has(77_777)
  expect steps_to_try(3, 8, 5, today: each(2, 5, 9)) == [0, 3, 4, 6, 7, 8]
}

test "a move says what turning that one valve does to the platform's totals" {
  network = Network(platform.parse(example_json))
  var surveyor = Surveyor(List.filled(8, Size(16)))
  closed = plan.all_shut(network)
  _ = surveyor.survey(network, closed)
  opened = [2, 3, 5].map(well => Setting { well: Size(well), steps: 10 })
  before = surveyor.turned(network, closed, opened) else panic("it settles")
  menus = surveyor.survey(network, before)
  expect menus[3].size == 13
  for move in menus[each(0, 3, 4)] {
    after = surveyor.turned(network, before, [move.setting]) else panic("it settles")
    expect move.steps * 5000 == after.gas(network.platform) - before.gas(network.platform)
    expect move.oil == sm3(after.oil(network.platform) - before.oil(network.platform))
    expect move.water == sm3(after.water(network.platform) - before.water(network.platform))
  }
}

test "a shut well's menu starts at the least gas that makes it flow, and goes up from there" {
  well = Well { ..tired_well(), reservoir_bar: each(160.0, 180.0, 200.0), min_injection_sm3d: 0 }
  network = Network(Platform { ..platform_of([well]), valve_step_sm3d: 100 })
  var surveyor = Surveyor(highest_steps(network.platform))
  steps = surveyor.survey(network, plan.all_shut(network))[0].map(move => move.setting.steps)
  expect steps.is_sorted() and steps[0] > 1
  expect curve.trace_curve(network.models[0], F64(steps[0] - 1) * 100.0, 15.0) is none
}
