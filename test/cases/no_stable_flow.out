Oil       873.9 Sm3/d
Water     1,127.2 of 1,700 Sm3/d
Lift gas  240,000 of 240,000 Sm3/d, in steps of 20,000

Valve settings (rates in Sm3/d, pressures in bar)
Well  Steps      Gas    Oil  Water  Wellhead  Bottom
A-1       6  120,000  319.1  520.6      14.0   145.0
N-1       2   40,000  315.6  385.8      19.8   171.9
S-2       4   80,000  239.1  220.8      20.9   168.9
S-3    shut

Why wells are shut, with the other valves as above
S-3  it has no stable flow against its back pressure, or lift gas can't get into it

Pipelines (gas includes the reservoirs' own)
Pipeline   Liquid      Gas  Inlet  Outlet
Riser     1,161.3  154,101   18.3    14.0
North       701.4   57,360   19.8    18.3
South       459.9   96,740   20.9    18.3

Today's settings
Well  Steps      Gas    Oil  Water  Wellhead  Bottom
A-1       7  140,000  328.0  535.2      14.0   143.3
N-1       2   40,000      -      -         -       -
S-2    shut
S-3       2   40,000      -      -         -       -
Lift gas  220,000 of 240,000 Sm3/d
Breaks    injection range, stable flow

To reach the plan, turn the valves in this order:
Well  Order  From    To  Total gas  Total oil  Total water
A-1       1     7     6
S-3       1     2  shut    160,000      622.2        891.1
S-2       2  shut     4    240,000      873.9      1,127.2
Make turns with the same number together.

If K1 is lost, 0 Sm3/d of gas is left. Cut back in this order:
Well  Order  From    To  Total gas  Total oil  Total water
A-1       1     6  shut    120,000      554.8        606.5
S-2       2     4  shut     40,000      303.1        370.4
N-1       3     2  shut          0        0.0          0.0
