Oil       802.5 Sm3/d
Water     1,252.6 of 1,700 Sm3/d
Lift gas  260,000 of 260,000 Sm3/d, in steps of 20,000

Valve settings (rates in Sm3/d, pressures in bar)
Well  Steps      Gas    Oil  Water  Wellhead  Bottom
A-1    shut
N-1       5  100,000  394.9  482.6      28.9   164.9
N-2       6  120,000  204.7  582.7      28.9   166.3
S-2       2   40,000  202.9  187.3      19.8   176.7

Why wells are shut, with the other valves as above
A-1  it is held shut

Pipelines (gas includes the reservoirs' own)
Pipeline   Liquid      Gas  Inlet  Outlet
Riser     2,055.1  307,180   18.2    14.0
North     1,665.0  252,979   28.9    18.2
South       390.1   54,201   19.8    18.2

Today's settings
Well  Steps      Gas    Oil  Water  Wellhead  Bottom
A-1    shut
N-1       3   60,000  326.5  399.0      27.0   171.0
N-2       6  120,000  210.6  599.4      27.0   165.0
S-2       2   40,000  202.7  187.1      19.9   176.7
Oil       739.7 Sm3/d, which the plan changes by +62.8
Water     1,185.5 of 1,700 Sm3/d
Lift gas  220,000 of 260,000 Sm3/d

To reach the plan, turn the valves in this order:
Well  Order  From  To  Total gas  Total oil  Total water
N-1       1     3   5    260,000      802.5      1,252.6

If K1 is lost, 120,000 Sm3/d of gas is left. Cut back in this order:
Well  Order  From  To  Total gas  Total oil  Total water
N-2       1     6   1    160,000      707.2        925.4
N-1       2     5   3    120,000      643.8        856.1

If K2 is lost, 140,000 Sm3/d of gas is left. Cut back in this order:
Well  Order  From  To  Total gas  Total oil  Total water
N-2       1     6   2    180,000      749.9      1,062.4
N-1       2     5   3    140,000      687.6        996.0
