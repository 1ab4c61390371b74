import random
import ./plain
import ./samples { example_json, random_platform }

fn complaint(good: Str, bad: Str) -> Text {
  _ = Network(platform.parse(example_json.replace(good, bad))) catch e { return e.message }
  "accepted"
}

test "wells that share a riser are one system, and the others are alone" {
  network = Network(platform.parse(example_json))
  expect network.system_of == [1, 2, 0, 0, 0, 0, 0, 0]
  expect network.systems[0].members.map(member => member.node) == [2, 2, 2, 3, 3, 3]
  expect network.systems[0].lines.map(line => line.outlet_node) == [0, 1, 1]
}

test "pipelines may be listed in any order" {
  var described = platform.parse(example_json)
  described.pipelines.reverse()
  expect Network(described).systems[0].lines.map(line => line.pipeline) == [2, 0, 1]
}

test "every well has to lead to the separator" {
  expect complaint(`"pipeline": "South"`, `"pipeline": "Sud"`)
    == `well "S-1": there's no pipeline named "Sud"`
  expect complaint(`"into": "Riser"`, `"into": "riser"`)
    == `pipeline "North": there's no pipeline named "riser"`
  expect complaint(`"rise_m": 140`, `"into": "South"`) == `pipeline "Riser" leads round in a circle`
  expect complaint(`"into": "Riser"`, `"into": "North"`)
    == `pipeline "North" leads round in a circle`
}

test "a well's flow pushes back on its own branch, and through the riser on the other" {
  network = Network(platform.parse(example_json))
  system = network.systems[0]
  var streams = List.filled(6, Stream { oil: 200.0, water: 400.0, lift_gas: 50_000.0 })
  before = system.pressures(streams)
  streams[0].water += 1000.0
  after = system.pressures(streams)
  expect system.throughputs(streams).map(stream => stream.water) == [3400.0, 3400.0, 2200.0, 1200.0]
  expect after[0] == 14.0
  expect after[2] - before[2] > after[3] - before[3] > 0.0
}

test "each well's back pressure is what a walk down its pipelines gives" (seed: u64) {
  var described = random_platform(seed, 8, 4), rng = random.new(seed)
  rng.shuffle(edit described.pipelines)
  for edit pipeline in described.pipelines { pipeline.temperature_c = F64(rng.between(4, 90)) }
  network = Network(described)
  streams = network.models.map(model => model.stream(30_000.0 * rng.float(), 400.0 * rng.float()))
  for system in network.systems {
    bars = system.pressures(system.members.map(member => streams[member.well]))
    for member in system.members {
      expected = plain.bar_at(described, streams, described.wells[member.well].pipeline)
      expect bars[member.node].is_near(expected, 1e-6)
    }
  }
}
