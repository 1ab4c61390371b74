import random
import ./plan { Plan }
import ./platform { Pipeline, Platform, Well }
import ./samples { platform_of, random_platform, tired_well, weak_wells_platform }

fn balance_first(network: Network, steps: [Size]) -> List<Point> {
  system = network.systems[0]
  var curves = Curves()
  curves.prepare(network, List.filled_by(steps.size, index => {
    Setting { well: system.members[index].well, steps: steps[index] }
  }))

  balance(network, curves, system, steps) else panic("the system should settle")
}

fn sharing_a_line(diameter_mm: F64, wells: [Well]) -> Network {
  Network(Platform {
    ..platform_of(wells.map(well => Well { ..well, pipeline: "P" })),
    pipelines: [Pipeline { name: "P", length_m: 3000.0, diameter_mm, into: none }],
  })
}

test "opening a neighbor holds a well back" {
  network = sharing_a_line(120.0, [tired_well("A"), tired_well("B")])
  alone = balance_first(network, [6, 0])
  together = balance_first(network, [6, 6])
  expect alone[1] == shut
  expect together[0] == together[1]
  expect together[0].liters < alone[0].liters < 2 * together[0].liters
}

test "a strong well can kill a weak one" {
  strong = Well { ..tired_well("A"), reservoir_bar: 400.0, injection_depth_m: 500.0 }
  weak = Well { ..tired_well("B"), reservoir_bar: 110.0 }
  network = sharing_a_line(80.0, [strong, weak])
  expect balance_first(network, [0, 4])[1].liters > 0
  expect balance_first(network, [6, 4]) == balance_first(network, [6, 0])
}

test "any settings settle, with each open well's pressure matching its pipeline's" {
  seed = each(0..150)
  network = Network(random_platform(u64(seed), 2 + seed % 12, 6))
  system = network.systems[0]
  var rng = random.new(u64(seed))
  for _ in 0..4 {
    points = balance_first(network, system.members.map(_ => rng.between(0, 6)))
    var whole = plan.all_shut(network)
    for index, member in system.members { whole.points[member.well] = points[index] }
    bars = system.pressures(whole.streams(network, system))
    for index, member in system.members {
      if points[index] == shut { continue }
      gas = F64(points[index].gas(network.platform))
      wellhead = network.models[member.well].wellhead_bar(gas, points[index].sm3d())
      expect wellhead.is_near(bars[member.node], 0.02)
    }
  }
}

test "the solver doesn't go round in circles where a slower well makes its riser heavier" {
  expect balance_first(Network(weak_wells_platform(1, 3)), [1, 3, 0]).size == 3
}

test "every setting settles for weak wells under a tall riser" {
  set_time_limit(120s)
  network = Network(weak_wells_platform(u64(each(0..60)), 3))
  var curves = Curves()
  for well in 0..3 {
    curves.prepare(network, List.filled_by(5, steps => Setting { well, steps }))
  }

  for number in 0..125 {
    steps = [number % 5, number / 5 % 5, number / 25].map(digit => Size(digit))
    expect balance(network, curves, network.systems[0], steps) is not none
  }
}

test "a combination has no plan if one of its open wells would be overpowered, or is dead" {
  strong = Well { ..tired_well("A"), reservoir_bar: 400.0, injection_depth_m: 500.0 }
  weak = Well { ..tired_well("B"), reservoir_bar: each(110.0, 20.0) }
  network = sharing_a_line(80.0, [strong, weak])
  var curves = Curves()
  curves.prepare(network, [Setting { well: 0, steps: 6 }, Setting { well: 1, steps: 4 }])
  expect all_flowing(network, curves, [6, 4]) is none
  expect all_flowing(network, curves, [6, 0]) == Plan { points: balance_first(network, [6, 0]) }
}
