{
  "separator_bar": 17,
  "lift_gas_bar": 220,
  "valve_step_sm3d": 20000,
  "water_limit_sm3d": 700,
  "compressors": [
    {"name": "K1", "capacity_sm3d": 140000},
    {"name": "K2", "capacity_sm3d": 80000}
  ],
  "pipelines": [
    {"name": "Riser", "length_m": 1420, "rise_m": 1420, "diameter_mm": 330}
  ],
  "wells": [
    {"name": "A", "pipeline": "Riser", "depth_m": 2600, "tubing_mm": 76,
     "reservoir_bar": 188, "productivity_sm3d_per_bar": 30, "water_fraction": 0.2,
     "gas_oil_ratio": 60, "min_injection_sm3d": 10000, "max_injection_sm3d": 80000},
    {"name": "B", "pipeline": "Riser", "depth_m": 2200, "tubing_mm": 76,
     "reservoir_bar": 151, "productivity_sm3d_per_bar": 6, "water_fraction": 0.6,
     "gas_oil_ratio": 110, "min_injection_sm3d": 10000, "max_injection_sm3d": 80000},
    {"name": "C", "pipeline": "Riser", "depth_m": 2100, "tubing_mm": 100,
     "reservoir_bar": 152, "productivity_sm3d_per_bar": 9, "water_fraction": 0.4,
     "gas_oil_ratio": 60, "min_injection_sm3d": 10000, "max_injection_sm3d": 80000}
  ]
}
