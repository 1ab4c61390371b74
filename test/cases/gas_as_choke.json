{
  "separator_bar": 14,
  "lift_gas_bar": 175,
  "valve_step_sm3d": 20000,
  "water_limit_sm3d": 150,
  "compressors": [
    {"name": "K1", "capacity_sm3d": 400000}
  ],
  "wells": [
    {"name": "A", "depth_m": 2500, "tubing_mm": 62,
     "reservoir_bar": 240, "productivity_sm3d_per_bar": 10, "water_fraction": 0.4,
     "gas_oil_ratio": 120, "min_injection_sm3d": 10000}
  ]
}
