{
  "separator_bar": 15,
  "lift_gas_bar": 220,
  "valve_step_sm3d": 20000,
  "water_limit_sm3d": 500,
  "compressors": [
    {"name": "K1", "capacity_sm3d": 100000},
    {"name": "K2", "capacity_sm3d": 120000}
  ],
  "pipelines": [
    {"name": "Riser", "length_m": 1190, "rise_m": 1190, "diameter_mm": 330}
  ],
  "wells": [
    {"name": "A", "pipeline": "Riser", "depth_m": 2200, "tubing_mm": 76,
     "reservoir_bar": 147, "productivity_sm3d_per_bar": 29, "water_fraction": 0.4,
     "gas_oil_ratio": 120, "min_injection_sm3d": 10000, "max_injection_sm3d": 80000},
    {"name": "B", "pipeline": "Riser", "depth_m": 2700, "tubing_mm": 100,
     "reservoir_bar": 164, "productivity_sm3d_per_bar": 4, "water_fraction": 0.8,
     "gas_oil_ratio": 80, "min_injection_sm3d": 10000, "max_injection_sm3d": 80000},
    {"name": "C", "pipeline": "Riser", "depth_m": 2100, "tubing_mm": 100,
     "reservoir_bar": 131, "productivity_sm3d_per_bar": 13, "water_fraction": 0.2,
     "gas_oil_ratio": 40, "min_injection_sm3d": 10000, "max_injection_sm3d": 80000}
  ]
}
