Oil       975.0 Sm3/d
Water     1,249.1 of 2,000 Sm3/d
Lift gas  260,000 of 320,000 Sm3/d, in steps of 20,000

Valve settings (rates in Sm3/d, pressures in bar)
Well  Steps      Gas    Oil  Water  Wellhead  Bottom
A-1       5  100,000  306.2  499.5      14.0   147.5
N-1       5  100,000  441.7  539.8      22.0   160.7
N-2    shut
S-2       3   60,000  227.2  209.7      20.3   171.4

Why wells are shut, with the other valves as above
N-2  it would add too little oil

Pipelines (gas includes the reservoirs' own)
Pipeline   Liquid      Gas  Inlet  Outlet
Riser     1,418.4  200,197   18.1    14.0
North       981.5  124,291   22.0    18.1
South       437.0   75,906   20.3    18.1

Today's settings
Well  Steps      Gas    Oil  Water  Wellhead  Bottom
A-1       5  100,000  306.2  499.5      14.0   147.5
N-1       5  100,000  441.7  539.8      22.0   160.7
N-2    shut
S-2       3   60,000  227.2  209.7      20.3   171.4
Oil       975.0 Sm3/d, which the plan changes by +0.0
Water     1,249.1 of 2,000 Sm3/d
Lift gas  260,000 of 320,000 Sm3/d

To reach the plan, turn nothing.
Turning 1 valve would add 11.9 Sm3/d of oil, under the minimum of 1,000.

If K1 is lost, 160,000 Sm3/d of gas is left. Cut back in this order:
Well  Order  From  To  Total gas  Total oil  Total water
A-1       1     5   3    220,000      928.6      1,173.4
S-2       2     3   2    200,000      903.3      1,149.8
N-1       3     5   3    160,000      834.8      1,066.4

If K2 is lost, 160,000 Sm3/d of gas is left. Cut back in this order:
Well  Order  From  To  Total gas  Total oil  Total water
A-1       1     5   3    220,000      928.6      1,173.4
S-2       2     3   2    200,000      903.3      1,149.8
N-1       3     5   3    160,000      834.8      1,066.4
