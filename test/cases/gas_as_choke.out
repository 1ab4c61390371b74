Oil       217.4 Sm3/d
Water     144.9 of 150 Sm3/d
Lift gas  240,000 of 400,000 Sm3/d, in steps of 20,000

Valve settings (rates in Sm3/d, pressures in bar)
Well  Steps      Gas    Oil  Water  Wellhead  Bottom
A        12  240,000  217.4  144.9      14.0   203.8

If K1 is lost, 0 Sm3/d of gas is left. Cut back in this order:
Well  Order  From    To  Total gas  Total oil  Total water
A         1    12  shut          0        0.0          0.0
