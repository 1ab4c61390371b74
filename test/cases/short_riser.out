Oil       326.3 Sm3/d
Water     171.2 of 200 Sm3/d
Lift gas  100,000 of 300,000 Sm3/d, in steps of 20,000

Valve settings (rates in Sm3/d, pressures in bar)
Well  Steps     Gas    Oil  Water  Wellhead  Bottom
A         4  80,000  194.4   83.3      28.1   102.2
B      shut
C         1  20,000  131.9   87.9      28.1   153.2

Why wells are shut, with the other valves as above
B  too little water handling is left

Pipelines (gas includes the reservoirs' own)
Pipeline  Liquid      Gas  Inlet  Outlet
Riser      497.6  125,343   28.1    13.0

If K1 is lost, 160,000 Sm3/d of gas is left. That's enough, so cut nothing.

If K2 is lost, 140,000 Sm3/d of gas is left. That's enough, so cut nothing.
