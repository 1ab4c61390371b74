// Platforms for the tests of every module.
import ./platform { Compressor, Platform, Well }

pub const example_json: Str = embed "../examples/platform.json"

// A well that's dead without gas.
pub fn tired_well(name: Str = "W") -> Well {
  Well {
    name,
    depth_m: 2500.0,
    length_m: none,
    injection_depth_m: none,
    tubing_mm: 100.0,
    reservoir_bar: 200.0,
    productivity_sm3d_per_bar: 20.0,
    water_fraction: 0.7,
    gas_oil_ratio: 50.0,
    min_injection_sm3d: 15_000,
    max_injection_sm3d: 100_000,
    pipeline: none,
  }
}

pub fn platform_of(take wells: List<Well>) -> Platform {
  Platform {
    separator_bar: 15.0,
    lift_gas_bar: 180.0,
    valve_step_sm3d: 10_000,
    water_limit_sm3d: 100_000,
    compressors: [Compressor { name: "K", capacity_sm3d: 200_000 }],
    wells,
  }
}
