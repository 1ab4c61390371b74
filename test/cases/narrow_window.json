{
  "separator_bar": 13,
  "lift_gas_bar": 220,
  "valve_step_sm3d": 10000,
  "water_limit_sm3d": 500,
  "compressors": [
    {"name": "K1", "capacity_sm3d": 120000},
    {"name": "K2", "capacity_sm3d": 80000}
  ],
  "pipelines": [
    {"name": "Riser", "length_m": 1500, "rise_m": 1500, "diameter_mm": 370}
  ],
  "wells": [
    {"name": "A", "pipeline": "Riser", "depth_m": 2100, "tubing_mm": 100,
     "reservoir_bar": 162, "productivity_sm3d_per_bar": 5, "water_fraction": 0.2,
     "gas_oil_ratio": 70, "min_injection_sm3d": 10000, "max_injection_sm3d": 80000},
    {"name": "B", "pipeline": "Riser", "depth_m": 3100, "tubing_mm": 76,
     "reservoir_bar": 221, "productivity_sm3d_per_bar": 12, "water_fraction": 0.7,
     "gas_oil_ratio": 80, "min_injection_sm3d": 10000, "max_injection_sm3d": 80000},
    {"name": "C", "pipeline": "Riser", "depth_m": 2700, "tubing_mm": 100,
     "reservoir_bar": 197, "productivity_sm3d_per_bar": 26, "water_fraction": 0.3,
     "gas_oil_ratio": 70, "min_injection_sm3d": 10000, "max_injection_sm3d": 80000}
  ]
}
