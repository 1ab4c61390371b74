// Platforms for the tests of every module.
import random
import ./platform { Compressor, FourPlaces, Pipeline, Platform, Well }

pub const example_json: Str = embed "../examples/platform.json"

const cases = embed "../test/cases/"

// The text of a file in test/cases, which has platforms and the reports that they should get.
pub fn case_file(name: Str) -> Str {
  for (file, bytes) in cases {
    if file == name { return bytes.utf8() else panic("{name} is text") }
  }

  panic("{name} is in test/cases")
}

// A well that's dead without gas.
pub fn tired_well(name: Str = "W") -> Well {
  Well {
    name,
    depth_m: 2500.0,
    length_m: none,
    injection_depth_m: none,
    tubing_mm: 100.0,
    reservoir_bar: 200.0,
    productivity_sm3d_per_bar: 20.0,
    water_fraction: 0.7,
    gas_oil_ratio: 50.0,
    min_injection_sm3d: 15_000,
    max_injection_sm3d: 100_000,
    pipeline: none,
  }
}

pub fn platform_of(take wells: List<Well>) -> Platform {
  Platform {
    separator_bar: 15.0,
    lift_gas_bar: 180.0,
    valve_step_sm3d: 10_000,
    water_limit_sm3d: 100_000,
    compressors: [Compressor { name: "K", capacity_sm3d: 200_000 }],
    wells,
  }
}

pub fn set_today(take platform: Platform, steps: [Size]) -> Platform {
  for index, edit well in platform.wells { well.steps_now = steps[index] }
  platform
}

fn between(edit rng: random.Rng, low: F64, high: F64) -> F64 { low + (high - low) * rng.float() }

// A tree of pipelines that range from roomy to choking, with wells that range from strong to dead.
// Each valve has at most `settings` open settings. Gas and water may each be tight or plentiful.
pub fn random_platform(seed: u64, well_count: Size, settings: Size) -> Platform {
  var rng = random.new(seed), pipelines = List<Pipeline>(), wells = List<Well>()
  for index in 0..rng.between(1, 4) {
    is_riser = index == 0 or rng.chance(0.3)
    pipelines.push(Pipeline {
      name: "P{index}",
      length_m: between(edit rng, 300.0, 6000.0),
      rise_m: if is_riser { between(edit rng, 80.0, 300.0) } else { 0.0 },
      diameter_mm: between(edit rng, 70.0, 250.0),
      into: if is_riser { none } else { "P{rng.below(index)}" },
    })
  }

  step = 120_000 / settings
  for index in 0..well_count {
    depth_m = between(edit rng, 1800.0, 3200.0)
    wells.push(Well {
      name: "W{index}",
      depth_m,
      length_m: depth_m * between(edit rng, 1.0, 1.5),
      injection_depth_m: depth_m * between(edit rng, 0.7, 1.0),
      tubing_mm: between(edit rng, 62.0, 125.0),
      reservoir_bar: depth_m * between(edit rng, 0.06, 0.1),
      productivity_sm3d_per_bar: between(edit rng, 2.0, 50.0),
      water_fraction: FourPlaces.units(rng.between(2000, 9700)),
      gas_oil_ratio: between(edit rng, 20.0, 200.0),
      min_injection_sm3d: rng.between(0, 35_000),
      max_injection_sm3d: step * settings,
      pipeline: if rng.chance(0.15) { none } else { "P{rng.below(pipelines.size)}" },
    })
  }

  Platform {
    separator_bar: between(edit rng, 8.0, 25.0),
    lift_gas_bar: between(edit rng, 120.0, 200.0),
    valve_step_sm3d: step,
    water_limit_sm3d: well_count * rng.between(50, 500),
    compressors: [
      Compressor { name: "K1", capacity_sm3d: well_count * rng.between(5000, 35_000) },
      Compressor { name: "K2", capacity_sm3d: well_count * rng.between(5000, 35_000) },
    ],
    pipelines,
    wells,
  }
}

// Shallow, gassy wells with little lift gas, under tall risers. Here a well's flow can lighten a
// riser, so the wells prop each other up as often as they hold each other back.
pub fn deep_water_platform(seed: u64, well_count: Size) -> Platform {
  var platform = random_platform(seed, well_count, 4), rng = random.new(seed + 77_777)
  for edit pipeline in platform.pipelines {
    is_riser = pipeline.into is none or rng.chance(0.5)
    rise_m = if is_riser { between(edit rng, 300.0, 2000.0) } else { 0.0 }
    pipeline = Pipeline {
      ..pipeline,
      length_m: max(pipeline.length_m / 3.0, rise_m),
      rise_m,
      diameter_mm: between(edit rng, 150.0, 400.0),
    }
  }

  for edit well in platform.wells {
    depth_m = between(edit rng, 200.0, 1200.0)
    well = Well {
      ..well,
      depth_m,
      length_m: none,
      injection_depth_m: none,
      reservoir_bar: 0.06 * depth_m + between(edit rng, 40.0, 130.0),
      gas_oil_ratio: between(edit rng, 100.0, 600.0),
      water_fraction: FourPlaces.units(rng.between(1000, 8000)),
      min_injection_sm3d: 0,
      max_injection_sm3d: 8000,
    }
  }

  for edit compressor in platform.compressors {
    compressor.capacity_sm3d = well_count * rng.between(500, 3000)
  }

  Platform { ..platform, valve_step_sm3d: 2000, lift_gas_bar: 220.0 }
}

// Weak wells under one tall, wide riser. Often none of them has the gas to flow up it alone.
pub fn weak_wells_platform(seed: u64, well_count: Size) -> Platform {
  var platform = random_platform(seed, well_count, 4), rng = random.new(seed + 55_555)
  rise_m = between(edit rng, 800.0, 1500.0)
  diameter_mm = between(edit rng, 250.0, 400.0)
  for edit well in platform.wells {
    well.reservoir_bar = well.depth_m * between(edit rng, 0.06, 0.08)
    well.pipeline = "R"
  }

  for edit compressor in platform.compressors {
    compressor.capacity_sm3d = well_count * rng.between(30_000, 60_000)
  }

  Platform {
    ..platform,
    lift_gas_bar: 220.0,
    pipelines: [Pipeline { name: "R", length_m: rise_m, rise_m, diameter_mm, into: none }],
  }
}

// One of those three kinds of platform, with today's valves anywhere, and some beyond their range.
// Some wells are held, and the turns are often limited.
pub fn drawn_with_today(seed: u64, well_count: Size) -> Platform {
  var rng = random.new(seed + 33_333)
  var platform = match seed % 3 {
    0 => random_platform(seed, well_count, 4)
    1 => deep_water_platform(seed, well_count)
    else => weak_wells_platform(seed, well_count)
  }

  for edit well in platform.wells {
    well.steps_now = if rng.chance(0.05) { 5 } else { rng.between(0, 4) }
    well.hold = rng.chance(0.15)
  }

  if rng.chance(0.7) { platform.max_turns = rng.between(0, well_count) }
  platform
}
