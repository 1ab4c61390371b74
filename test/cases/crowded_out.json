{
  "separator_bar": 9.4,
  "lift_gas_bar": 207,
  "valve_step_sm3d": 6000,
  "water_limit_sm3d": 1280,
  "compressors": [
    {"name": "K", "capacity_sm3d": 160012}
  ],
  "pipelines": [
    {"name": "P0", "length_m": 3425, "rise_m": 152, "diameter_mm": 123},
    {"name": "P1", "length_m": 4175, "rise_m": 0, "diameter_mm": 209, "into": "P0"},
    {"name": "P2", "length_m": 4308, "rise_m": 0, "diameter_mm": 193, "into": "P1"}
  ],
  "wells": [
    {"name": "W0", "depth_m": 2013, "length_m": 2159, "injection_depth_m": 1994, "tubing_mm": 97,
     "reservoir_bar": 130, "productivity_sm3d_per_bar": 47, "water_fraction": 0.4907,
     "gas_oil_ratio": 28, "min_injection_sm3d": 31886, "max_injection_sm3d": 120000,
     "pipeline": "P1", "steps_now": 0},
    {"name": "W1", "depth_m": 2510, "length_m": 3674, "injection_depth_m": 2046, "tubing_mm": 69,
     "reservoir_bar": 176, "productivity_sm3d_per_bar": 16, "water_fraction": 0.557,
     "gas_oil_ratio": 168, "min_injection_sm3d": 27608, "max_injection_sm3d": 120000,
     "pipeline": "P1", "steps_now": 17},
    {"name": "W2", "depth_m": 2721, "length_m": 3559, "injection_depth_m": 2042, "tubing_mm": 112,
     "reservoir_bar": 183, "productivity_sm3d_per_bar": 34, "water_fraction": 0.7322,
     "gas_oil_ratio": 154, "min_injection_sm3d": 8768, "max_injection_sm3d": 120000,
     "pipeline": "P1", "steps_now": 4, "hold": true},
    {"name": "W3", "depth_m": 2917, "length_m": 3046, "injection_depth_m": 2673, "tubing_mm": 111,
     "reservoir_bar": 276, "productivity_sm3d_per_bar": 39, "water_fraction": 0.7327,
     "gas_oil_ratio": 133, "min_injection_sm3d": 12668, "max_injection_sm3d": 120000,
     "pipeline": "P1", "steps_now": 0}
  ],
  "max_turns": 4
}
