{
  "separator_bar": 14,
  "lift_gas_bar": 175,
  "valve_step_sm3d": 20000,
  "water_limit_sm3d": 900,
  "compressors": [
    {"name": "K1", "capacity_sm3d": 280000}
  ],
  "pipelines": [
    {"name": "Riser", "length_m": 180, "rise_m": 140, "diameter_mm": 203},
    {"name": "North", "length_m": 4200, "diameter_mm": 178, "into": "Riser"}
  ],
  "wells": [
    {"name": "A-1", "depth_m": 2650, "tubing_mm": 100, "reservoir_bar": 205,
     "productivity_sm3d_per_bar": 14, "water_fraction": 0.62, "gas_oil_ratio": 60,
     "min_injection_sm3d": 18000, "max_injection_sm3d": 120000, "steps_now": 5},
    {"name": "A-2", "depth_m": 2800, "length_m": 3900, "injection_depth_m": 2500,
     "tubing_mm": 100, "reservoir_bar": 230, "productivity_sm3d_per_bar": 22,
     "water_fraction": 0.93, "gas_oil_ratio": 60, "min_injection_sm3d": 22000,
     "max_injection_sm3d": 120000, "steps_now": 4},
    {"name": "N-1", "pipeline": "North", "depth_m": 2500, "tubing_mm": 100, "reservoir_bar": 200,
     "productivity_sm3d_per_bar": 25, "water_fraction": 0.55, "gas_oil_ratio": 55,
     "min_injection_sm3d": 18000, "max_injection_sm3d": 120000, "steps_now": 5},
    {"name": "N-3", "pipeline": "North", "depth_m": 2450, "tubing_mm": 124, "reservoir_bar": 215,
     "productivity_sm3d_per_bar": 40, "water_fraction": 0.95, "gas_oil_ratio": 55,
     "min_injection_sm3d": 28000, "max_injection_sm3d": 150000, "steps_now": 5}
  ]
}
