Oil       58.2 Sm3/d
Water     31.3 of 500 Sm3/d
Lift gas  200,000 of 200,000 Sm3/d, in steps of 10,000

Valve settings (rates in Sm3/d, pressures in bar)
Well  Steps     Gas   Oil  Water  Wellhead  Bottom
A         8  80,000   9.7    2.4      92.6   159.6
B         4  40,000   4.3    9.9      92.6   219.8
C         8  80,000  44.3   19.0      92.6   194.6

Pipelines (gas includes the reservoirs' own)
Pipeline  Liquid      Gas  Inlet  Outlet
Riser       89.6  204,118   92.6    13.0

If K1 is lost, 80,000 Sm3/d of gas is left. Cut back in this order:
Well  Order  From    To  Total gas  Total oil  Total water
A         1     8  shut
B         1     4  shut
C         1     8  shut          0        0.0          0.0
Make cuts with the same number together, as none of them is safe alone.

If K2 is lost, 120,000 Sm3/d of gas is left. Cut back in this order:
Well  Order  From    To  Total gas  Total oil  Total water
A         1     8  shut
B         1     4  shut
C         1     8  shut          0        0.0          0.0
Make cuts with the same number together, as none of them is safe alone.
