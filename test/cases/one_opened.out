Oil       151.3 Sm3/d
Water     47.5 of 700 Sm3/d
Lift gas  220,000 of 220,000 Sm3/d, in steps of 20,000

Valve settings (rates in Sm3/d, pressures in bar)
Well  Steps     Gas    Oil  Water  Wellhead  Bottom
A         4  80,000  137.7   34.4      82.0   182.3
B         3  60,000    4.8    7.1      82.0   149.0
C         4  80,000    8.9    6.0      82.0   150.3

Pipelines (gas includes the reservoirs' own)
Pipeline  Liquid      Gas  Inlet  Outlet
Riser      198.8  229,318   82.0    17.0

If K1 is lost, 80,000 Sm3/d of gas is left. Cut back in this order:
Well  Order  From    To  Total gas  Total oil  Total water
B         1     3  shut
C         1     4  shut     80,000       24.7          6.2
Make cuts with the same number together, as none of them is safe alone.

If K2 is lost, 140,000 Sm3/d of gas is left. Cut back in this order:
Well  Order  From    To  Total gas  Total oil  Total water
B         1     3  shut
C         1     4  shut     80,000       24.7          6.2
Make cuts with the same number together, as none of them is safe alone.
