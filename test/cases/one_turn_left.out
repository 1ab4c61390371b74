Oil       1,154.1 Sm3/d
Water     2,032.4 of 2,400 Sm3/d
Lift gas  390,000 of 450,000 Sm3/d, in steps of 5,000

Valve settings (rates in Sm3/d, pressures in bar)
Well  Steps      Gas    Oil  Water  Wellhead  Bottom
A-1      20  100,000  306.2  499.5      14.0   147.5
A-2    shut
N-1      22  110,000  423.3  517.4      26.8   162.4
N-2      12   60,000  157.1  447.1      26.8   176.4
N-3    shut
S-1      24  120,000  267.5  568.4      23.7   182.8
S-2    shut
S-3    shut

Why wells are shut, with the other valves as above
A-2  no turns are left
N-3  it would add no oil, once its push on other wells is counted
S-2  no turns are left
S-3  it has no stable flow against its back pressure, or lift gas can't get into it

Pipelines (gas includes the reservoirs' own)
Pipeline   Liquid      Gas  Inlet  Outlet
Riser     2,380.8  340,647   18.3    14.0
North     1,544.9  201,923   26.8    18.3
South       835.9  138,724   23.7    18.3

Today's settings
Well  Steps      Gas    Oil  Water  Wellhead  Bottom
A-1      20  100,000  306.2  499.5      14.0   147.5
A-2    shut
N-1      22  110,000  423.4  517.5      26.7   162.4
N-2      12   60,000  157.1  447.2      26.7   176.4
N-3    shut
S-1    shut
S-2    shut
S-3    shut
Oil       886.7 Sm3/d, which the plan changes by +267.4
Water     1,464.2 of 2,400 Sm3/d
Lift gas  270,000 of 450,000 Sm3/d

To reach the plan, turn the valves in this order:
Well  Order  From  To  Total gas  Total oil  Total water
S-1       1  shut  24    390,000    1,154.1      2,032.4

If K1 is lost, 0 Sm3/d of gas is left. Cut back in this order:
Well  Order  From    To  Total gas  Total oil  Total water
N-2       1    12  shut    330,000    1,025.9      1,621.1
S-1       2    24  shut    210,000      756.5      1,050.0
A-1       3    20  shut    110,000      450.4        550.5
N-1       4    22  shut          0        0.0          0.0
