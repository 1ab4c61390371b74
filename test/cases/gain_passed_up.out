Oil       997.2 Sm3/d
Water     1,525.2 of 1,700 Sm3/d
Lift gas  240,000 of 240,000 Sm3/d, in steps of 20,000

Valve settings (rates in Sm3/d, pressures in bar)
Well  Steps     Gas    Oil  Water  Wellhead  Bottom
A-1       3  60,000  259.8  423.8      14.0   156.2
N-1       3  60,000  345.7  422.5      24.4   169.3
N-2       3  60,000  165.0  469.7      24.4   174.7
S-2       3  60,000  226.7  209.2      20.5   171.6

Pipelines (gas includes the reservoirs' own)
Pipeline   Liquid      Gas  Inlet  Outlet
Riser     1,838.8  223,957   18.4    14.0
North     1,402.9  148,090   24.4    18.4
South       435.9   75,867   20.5    18.4

Today's settings
Well  Steps     Gas    Oil  Water  Wellhead  Bottom
A-1       3  60,000  259.8  423.8      14.0   156.2
N-1       3  60,000  345.7  422.5      24.4   169.3
N-2       3  60,000  165.0  469.7      24.4   174.7
S-2       3  60,000  226.7  209.2      20.5   171.6
Oil       997.2 Sm3/d, which the plan changes by +0.0
Water     1,525.2 of 1,700 Sm3/d
Lift gas  240,000 of 240,000 Sm3/d

To reach the plan, turn nothing.
Turning 4 valves would add 15.0 Sm3/d of oil, under the minimum of 16.

If K1 is lost, 100,000 Sm3/d of gas is left. Cut back in this order:
Well  Order  From    To  Total gas  Total oil  Total water
S-2       1     3     1    200,000      917.8      1,450.6
A-1       2     3     2    180,000      874.7      1,380.3
N-2       3     3  shut    120,000      736.2        944.3
N-1       4     3     2    100,000      671.6        865.7

If K2 is lost, 140,000 Sm3/d of gas is left. Cut back in this order:
Well  Order  From  To  Total gas  Total oil  Total water
N-2       1     3   1    200,000      930.0      1,305.6
S-2       2     3   1    160,000      848.4      1,227.6
A-1       3     3   2    140,000      805.3      1,157.3
