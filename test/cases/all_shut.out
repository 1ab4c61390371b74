Oil       87.6 Sm3/d
Water     55.0 of 500 Sm3/d
Lift gas  220,000 of 220,000 Sm3/d, in steps of 20,000

Valve settings (rates in Sm3/d, pressures in bar)
Well  Steps     Gas   Oil  Water  Wellhead  Bottom
A         3  60,000  63.3   42.2      67.1   143.3
B         4  80,000   1.8    7.1      67.1   161.8
C         4  80,000  22.5    5.6      67.1   128.8

Pipelines (gas includes the reservoirs' own)
Pipeline  Liquid      Gas  Inlet  Outlet
Riser      142.5  228,637   67.1    15.0

If K1 is lost, 120,000 Sm3/d of gas is left. Cut back in this order:
Well  Order  From    To  Total gas  Total oil  Total water
A         1     3  shut
B         1     4  shut
C         1     4  shut          0        0.0          0.0
Make cuts with the same number together, as none of them is safe alone.

If K2 is lost, 100,000 Sm3/d of gas is left. Cut back in this order:
Well  Order  From    To  Total gas  Total oil  Total water
A         1     3  shut
B         1     4  shut
C         1     4  shut          0        0.0          0.0
Make cuts with the same number together, as none of them is safe alone.
