# Prints a platform of 60 wells on 12 flowlines and 6 risers, with both gas and water short.
BEGIN {
  print "{\"separator_bar\": 14, \"lift_gas_bar\": 190, \"valve_step_sm3d\": 5000,"
  print "\"water_limit_sm3d\": 11000, \"compressors\": ["
  print "{\"name\": \"K1\", \"capacity_sm3d\": 1502000}, {\"name\": \"K2\", \"capacity_sm3d\": 901000}],"
  print "\"pipelines\": ["
  for (n = 0; n < 6; n++)
    printf "{\"name\": \"R%d\", \"length_m\": 200, \"rise_m\": 150, \"diameter_mm\": 300},\n", n
  for (n = 0; n < 12; n++)
    printf "{\"name\": \"L%d\", \"length_m\": %d, \"diameter_mm\": 200, \"into\": \"R%d\"}%s\n",
      n, 1500 + 350 * n, n / 2, (n < 11 ? "," : "")
  print "], \"wells\": ["
  for (n = 0; n < 60; n++) {
    printf "{\"name\": \"W%d\", \"pipeline\": \"L%d\", \"depth_m\": %d, \"tubing_mm\": %d,\n",
      n, n / 5, 2300 + n * 137 % 700, 76 + 24 * (n % 3)
    printf "\"reservoir_bar\": %d, \"productivity_sm3d_per_bar\": %d, \"water_fraction\": 0.%d,\n",
      180 + n * 29 % 60, 5 + n * 17 % 35, 40 + n * 23 % 56
    printf "\"gas_oil_ratio\": %d, \"min_injection_sm3d\": 20000, \"max_injection_sm3d\": 130000}%s\n",
      40 + n * 31 % 70, (n < 59 ? "," : "")
  }
  print "]}"
}
