Oil       119.8 Sm3/d
Water     152.4 of 1,250 Sm3/d
Lift gas  240,000 of 280,000 Sm3/d, in steps of 20,000

Valve settings (rates in Sm3/d, pressures in bar)
Well  Steps     Gas   Oil  Water  Wellhead  Bottom
A         4  80,000  25.4  101.8      62.3   175.2
B         4  80,000   9.5   14.3      62.3   136.0
C         4  80,000  84.8   36.4      62.3   132.7

Pipelines (gas includes the reservoirs' own)
Pipeline  Liquid      Gas  Inlet  Outlet
Riser      272.2  252,054   62.3    12.0

If K1 is lost, 100,000 Sm3/d of gas is left. Cut back in this order:
Well  Order  From    To  Total gas  Total oil  Total water
B         1     4  shut
C         1     4  shut     80,000        4.2         16.9
Make cuts with the same number together, as none of them is safe alone.

If K2 is lost, 180,000 Sm3/d of gas is left. Cut back in this order:
Well  Order  From  To  Total gas  Total oil  Total water
A         1     4   1    180,000       69.7         36.7
