{
  "separator_bar": 12,
  "lift_gas_bar": 220,
  "valve_step_sm3d": 20000,
  "water_limit_sm3d": 1400,
  "compressors": [
    {"name": "K1", "capacity_sm3d": 120000},
    {"name": "K2", "capacity_sm3d": 140000}
  ],
  "pipelines": [
    {"name": "Riser", "length_m": 1480, "rise_m": 1480, "diameter_mm": 300}
  ],
  "wells": [
    {"name": "A", "pipeline": "Riser", "depth_m": 2500, "tubing_mm": 76,
     "reservoir_bar": 169, "productivity_sm3d_per_bar": 8, "water_fraction": 0.3,
     "gas_oil_ratio": 30, "min_injection_sm3d": 10000, "max_injection_sm3d": 80000},
    {"name": "B", "pipeline": "Riser", "depth_m": 2100, "tubing_mm": 76,
     "reservoir_bar": 127, "productivity_sm3d_per_bar": 24, "water_fraction": 0.6,
     "gas_oil_ratio": 110, "min_injection_sm3d": 10000, "max_injection_sm3d": 80000},
    {"name": "C", "pipeline": "Riser", "depth_m": 2300, "tubing_mm": 76,
     "reservoir_bar": 171, "productivity_sm3d_per_bar": 11, "water_fraction": 0.6,
     "gas_oil_ratio": 30, "min_injection_sm3d": 10000, "max_injection_sm3d": 80000}
  ]
}
