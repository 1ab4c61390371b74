{
  "separator_bar": 13,
  "lift_gas_bar": 220,
  "valve_step_sm3d": 20000,
  "water_limit_sm3d": 200,
  "compressors": [
    {"name": "K1", "capacity_sm3d": 140000},
    {"name": "K2", "capacity_sm3d": 160000}
  ],
  "pipelines": [
    {"name": "Riser", "length_m": 340, "rise_m": 340, "diameter_mm": 330}
  ],
  "wells": [
    {"name": "A", "pipeline": "Riser", "depth_m": 2100, "tubing_mm": 76,
     "reservoir_bar": 146, "productivity_sm3d_per_bar": 7, "water_fraction": 0.3,
     "gas_oil_ratio": 110, "min_injection_sm3d": 10000, "max_injection_sm3d": 80000},
    {"name": "B", "pipeline": "Riser", "depth_m": 2700, "tubing_mm": 100,
     "reservoir_bar": 210, "productivity_sm3d_per_bar": 14, "water_fraction": 0.8,
     "gas_oil_ratio": 50, "min_injection_sm3d": 10000, "max_injection_sm3d": 80000},
    {"name": "C", "pipeline": "Riser", "depth_m": 2300, "tubing_mm": 76,
     "reservoir_bar": 162, "productivity_sm3d_per_bar": 25, "water_fraction": 0.4,
     "gas_oil_ratio": 30, "min_injection_sm3d": 10000, "max_injection_sm3d": 80000}
  ]
}
