Oil       947.3 Sm3/d
Water     1,419.9 of 1,700 Sm3/d
Lift gas  200,000 of 240,000 Sm3/d, in steps of 20,000

Valve settings (rates in Sm3/d, pressures in bar)
Well  Steps     Gas    Oil  Water  Wellhead  Bottom
A-1       3  60,000  259.8  423.8      14.0   156.2
N-1       3  60,000  352.9  431.3      23.5   168.6
N-2       2  40,000  133.0  378.6      23.5   181.6
S-2       2  40,000  201.7  186.2      20.2   176.9

Pipelines (gas includes the reservoirs' own)
Pipeline   Liquid      Gas  Inlet  Outlet
Riser     1,683.6  180,842   18.5    14.0
North     1,295.8  126,724   23.5    18.5
South       387.9   54,118   20.2    18.5

Today's settings
Well  Steps     Gas    Oil  Water  Wellhead  Bottom
A-1       3  60,000  259.8  423.8      14.0   156.2
N-1       3  60,000  352.9  431.3      23.5   168.6
N-2       2  40,000  133.0  378.6      23.5   181.6
S-2       2  40,000  201.7  186.2      20.2   176.9
Oil       947.3 Sm3/d, which the plan changes by +0.0
Water     1,419.9 of 1,700 Sm3/d
Lift gas  200,000 of 240,000 Sm3/d

To reach the plan, turn nothing.

If K1 is lost, 100,000 Sm3/d of gas is left. Cut back in this order:
Well  Order  From    To  Total gas  Total oil  Total water
A-1       1     3     2    180,000      904.3      1,349.6
S-2       2     2     1    160,000      849.9      1,298.3
N-2       3     2  shut    120,000      736.2        944.3
N-1       4     3     2    100,000      671.6        865.7

If K2 is lost, 140,000 Sm3/d of gas is left. Cut back in this order:
Well  Order  From  To  Total gas  Total oil  Total water
A-1       1     3   2    180,000      904.3      1,349.6
N-2       2     2   1    160,000      860.5      1,209.7
S-2       3     2   1    140,000      805.3      1,157.3
