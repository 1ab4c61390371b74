{
  "separator_bar": 14,
  "lift_gas_bar": 175,
  "valve_step_sm3d": 5000,
  "water_limit_sm3d": 2400,
  "max_turns": 3,
  "compressors": [
    {"name": "K-101", "capacity_sm3d": 280000},
    {"name": "K-102", "capacity_sm3d": 170000}
  ],
  "pipelines": [
    {"name": "Riser", "length_m": 180, "rise_m": 140, "diameter_mm": 203},
    {"name": "North", "length_m": 4200, "diameter_mm": 178, "into": "Riser"},
    {"name": "South", "length_m": 2600, "rise_m": 15, "diameter_mm": 152, "into": "Riser"}
  ],
  "wells": [
    {"name": "A-1", "depth_m": 2650, "tubing_mm": 100,
     "reservoir_bar": 205, "productivity_sm3d_per_bar": 14, "water_fraction": 0.62,
     "gas_oil_ratio": 60, "min_injection_sm3d": 18000, "max_injection_sm3d": 120000,
     "steps_now": 24},
    {"name": "A-2", "depth_m": 2800, "length_m": 3900, "injection_depth_m": 2500, "tubing_mm": 100,
     "reservoir_bar": 230, "productivity_sm3d_per_bar": 22, "water_fraction": 0.93,
     "gas_oil_ratio": 60, "min_injection_sm3d": 22000, "max_injection_sm3d": 120000,
     "steps_now": 0},
    {"name": "N-1", "pipeline": "North", "depth_m": 2500, "tubing_mm": 100,
     "reservoir_bar": 200, "productivity_sm3d_per_bar": 25, "water_fraction": 0.55,
     "gas_oil_ratio": 55, "min_injection_sm3d": 18000, "max_injection_sm3d": 120000,
     "steps_now": 22},
    {"name": "N-2", "pipeline": "North", "depth_m": 2550, "length_m": 3100, "tubing_mm": 100,
     "reservoir_bar": 210, "productivity_sm3d_per_bar": 18, "water_fraction": 0.74,
     "gas_oil_ratio": 55, "min_injection_sm3d": 18000, "max_injection_sm3d": 120000,
     "steps_now": 14, "hold": true},
    {"name": "N-3", "pipeline": "North", "depth_m": 2450, "tubing_mm": 124,
     "reservoir_bar": 215, "productivity_sm3d_per_bar": 40, "water_fraction": 0.95,
     "gas_oil_ratio": 55, "min_injection_sm3d": 28000, "max_injection_sm3d": 150000,
     "steps_now": 0},
    {"name": "S-1", "pipeline": "South", "depth_m": 2900, "injection_depth_m": 2700, "tubing_mm": 100,
     "reservoir_bar": 235, "productivity_sm3d_per_bar": 16, "water_fraction": 0.68,
     "gas_oil_ratio": 70, "min_injection_sm3d": 18000, "max_injection_sm3d": 120000,
     "steps_now": 22},
    {"name": "S-2", "pipeline": "South", "depth_m": 2950, "tubing_mm": 76,
     "reservoir_bar": 220, "productivity_sm3d_per_bar": 9, "water_fraction": 0.48,
     "gas_oil_ratio": 70, "min_injection_sm3d": 12000, "max_injection_sm3d": 80000,
     "steps_now": 8},
    {"name": "S-3", "pipeline": "South", "depth_m": 3050, "injection_depth_m": 1800, "tubing_mm": 76,
     "reservoir_bar": 140, "productivity_sm3d_per_bar": 6, "water_fraction": 0.8,
     "gas_oil_ratio": 40, "min_injection_sm3d": 12000, "max_injection_sm3d": 80000,
     "steps_now": 0}
  ]
}
