{
  "separator_bar": 12,
  "lift_gas_bar": 220,
  "valve_step_sm3d": 20000,
  "water_limit_sm3d": 1250,
  "compressors": [
    {"name": "K1", "capacity_sm3d": 180000},
    {"name": "K2", "capacity_sm3d": 100000}
  ],
  "pipelines": [
    {"name": "Riser", "length_m": 1430, "rise_m": 1430, "diameter_mm": 270}
  ],
  "wells": [
    {"name": "A", "pipeline": "Riser", "depth_m": 2900, "tubing_mm": 76,
     "reservoir_bar": 207, "productivity_sm3d_per_bar": 4, "water_fraction": 0.8,
     "gas_oil_ratio": 40, "min_injection_sm3d": 10000, "max_injection_sm3d": 80000},
    {"name": "B", "pipeline": "Riser", "depth_m": 2300, "tubing_mm": 100,
     "reservoir_bar": 138, "productivity_sm3d_per_bar": 12, "water_fraction": 0.6,
     "gas_oil_ratio": 90, "min_injection_sm3d": 10000, "max_injection_sm3d": 80000},
    {"name": "C", "pipeline": "Riser", "depth_m": 2100, "tubing_mm": 100,
     "reservoir_bar": 138, "productivity_sm3d_per_bar": 23, "water_fraction": 0.3,
     "gas_oil_ratio": 120, "min_injection_sm3d": 10000, "max_injection_sm3d": 80000}
  ]
}
