{
  "separator_bar": 14,
  "lift_gas_bar": 175,
  "valve_step_sm3d": 20000,
  "water_limit_sm3d": 2000,
  "min_gain_sm3d": 1000,
  "compressors": [
    {"name": "K1", "capacity_sm3d": 160000},
    {"name": "K2", "capacity_sm3d": 160000}
  ],
  "pipelines": [
    {"name": "Riser", "length_m": 180, "rise_m": 140, "diameter_mm": 203},
    {"name": "North", "length_m": 4200, "diameter_mm": 178, "into": "Riser"},
    {"name": "South", "length_m": 2600, "rise_m": 15, "diameter_mm": 152, "into": "Riser"}
  ],
  "wells": [
    {"name": "A-1", "depth_m": 2650, "tubing_mm": 100, "reservoir_bar": 205,
     "productivity_sm3d_per_bar": 14, "water_fraction": 0.62, "gas_oil_ratio": 60,
     "min_injection_sm3d": 18000, "max_injection_sm3d": 100000, "steps_now": 5},
    {"name": "N-1", "pipeline": "North", "depth_m": 2500, "tubing_mm": 100, "reservoir_bar": 200,
     "productivity_sm3d_per_bar": 25, "water_fraction": 0.55, "gas_oil_ratio": 55,
     "min_injection_sm3d": 18000, "max_injection_sm3d": 100000, "steps_now": 5},
    {"name": "N-2", "pipeline": "North", "depth_m": 2550, "length_m": 3100, "tubing_mm": 100,
     "reservoir_bar": 210, "productivity_sm3d_per_bar": 18, "water_fraction": 0.93,
     "gas_oil_ratio": 55, "min_injection_sm3d": 18000, "max_injection_sm3d": 60000, "steps_now": 0},
    {"name": "S-2", "pipeline": "South", "depth_m": 2950, "tubing_mm": 76, "reservoir_bar": 220,
     "productivity_sm3d_per_bar": 9, "water_fraction": 0.48, "gas_oil_ratio": 70,
     "min_injection_sm3d": 12000, "max_injection_sm3d": 60000, "steps_now": 3}
  ]
}
