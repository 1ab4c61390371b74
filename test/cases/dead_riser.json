{
  "separator_bar": 13,
  "lift_gas_bar": 220,
  "valve_step_sm3d": 12000,
  "water_limit_sm3d": 1072,
  "compressors": [
    {"name": "K", "capacity_sm3d": 856680}
  ],
  "pipelines": [
    {"name": "R", "length_m": 1358, "rise_m": 1358, "diameter_mm": 339}
  ],
  "wells": [
    {"name": "W0", "depth_m": 2723, "length_m": 3603, "injection_depth_m": 2389, "tubing_mm": 103,
     "reservoir_bar": 182, "productivity_sm3d_per_bar": 47, "water_fraction": 0.3438,
     "gas_oil_ratio": 79, "min_injection_sm3d": 14344, "max_injection_sm3d": 120000,
     "pipeline": "R", "steps_now": 0, "hold": true},
    {"name": "W1", "depth_m": 2295, "length_m": 2567, "injection_depth_m": 1724, "tubing_mm": 100,
     "reservoir_bar": 147, "productivity_sm3d_per_bar": 45, "water_fraction": 0.6646,
     "gas_oil_ratio": 148, "min_injection_sm3d": 12759, "max_injection_sm3d": 120000,
     "pipeline": "R", "steps_now": 8},
    {"name": "W2", "depth_m": 3133, "length_m": 3298, "injection_depth_m": 2873, "tubing_mm": 118,
     "reservoir_bar": 220, "productivity_sm3d_per_bar": 39, "water_fraction": 0.411,
     "gas_oil_ratio": 70, "min_injection_sm3d": 1304, "max_injection_sm3d": 120000,
     "pipeline": "R", "steps_now": 3},
    {"name": "W3", "depth_m": 2228, "length_m": 3046, "injection_depth_m": 1721, "tubing_mm": 107,
     "reservoir_bar": 162, "productivity_sm3d_per_bar": 29, "water_fraction": 0.2003,
     "gas_oil_ratio": 199, "min_injection_sm3d": 32094, "max_injection_sm3d": 120000,
     "pipeline": "R", "steps_now": 5},
    {"name": "W4", "depth_m": 2445, "length_m": 2651, "injection_depth_m": 1779, "tubing_mm": 97,
     "reservoir_bar": 164, "productivity_sm3d_per_bar": 43, "water_fraction": 0.2387,
     "gas_oil_ratio": 164, "min_injection_sm3d": 2805, "max_injection_sm3d": 120000,
     "pipeline": "R", "steps_now": 0},
    {"name": "W5", "depth_m": 2260, "length_m": 3205, "injection_depth_m": 1851, "tubing_mm": 96,
     "reservoir_bar": 171, "productivity_sm3d_per_bar": 34, "water_fraction": 0.5719,
     "gas_oil_ratio": 156, "min_injection_sm3d": 12882, "max_injection_sm3d": 120000,
     "pipeline": "R", "steps_now": 0},
    {"name": "W6", "depth_m": 2139, "length_m": 3014, "injection_depth_m": 1803, "tubing_mm": 65,
     "reservoir_bar": 164, "productivity_sm3d_per_bar": 31, "water_fraction": 0.2521,
     "gas_oil_ratio": 46, "min_injection_sm3d": 29761, "max_injection_sm3d": 120000,
     "pipeline": "R", "steps_now": 0},
    {"name": "W7", "depth_m": 2470, "length_m": 3625, "injection_depth_m": 1735, "tubing_mm": 112,
     "reservoir_bar": 187, "productivity_sm3d_per_bar": 26, "water_fraction": 0.5135,
     "gas_oil_ratio": 24, "min_injection_sm3d": 12183, "max_injection_sm3d": 120000,
     "pipeline": "R", "steps_now": 0}
  ],
  "max_turns": 3
}
