Oil       1,012.2 Sm3/d
Water     1,505.3 of 1,700 Sm3/d
Lift gas  240,000 of 240,000 Sm3/d, in steps of 20,000

Valve settings (rates in Sm3/d, pressures in bar)
Well  Steps     Gas    Oil  Water  Wellhead  Bottom
A-1       4  80,000  287.4  469.0      14.0   151.0
N-1       4  80,000  392.8  480.0      24.4   165.1
N-2       2  40,000  129.9  369.8      24.4   182.2
S-2       2  40,000  202.1  186.5      20.0   176.8

Pipelines (gas includes the reservoirs' own)
Pipeline   Liquid      Gas  Inlet  Outlet
Riser     1,761.1  202,891   18.4    14.0
North     1,372.5  148,747   24.4    18.4
South       388.6   54,144   20.0    18.4

Today's settings
Well  Steps      Gas    Oil  Water  Wellhead  Bottom
A-1       4   80,000  287.4  469.0      14.0   151.0
N-1       5  100,000  420.1  513.4      25.3   162.7
N-2       2   40,000  126.9  361.2      25.3   182.9
S-2       1   20,000  149.8  138.3      19.5   188.0
Oil       984.2 Sm3/d, which the plan changes by +28.0
Water     1,481.8 of 1,700 Sm3/d
Lift gas  240,000 of 240,000 Sm3/d

To reach the plan, turn the valves in this order:
Well  Order  From  To  Total gas  Total oil  Total water
N-1       1     5   4    220,000      958.5      1,455.0
S-2       2     1   2    240,000    1,012.2      1,505.3

If K1 is lost, 100,000 Sm3/d of gas is left. Cut back in this order:
Well  Order  From    To  Total gas  Total oil  Total water
A-1       1     4     2    200,000      941.4      1,389.9
N-1       2     4     2    160,000      846.8      1,285.1
S-2       3     2     1    140,000      791.3      1,232.4
N-2       4     2  shut    100,000      671.6        865.7

If K2 is lost, 140,000 Sm3/d of gas is left. Cut back in this order:
Well  Order  From  To  Total gas  Total oil  Total water
A-1       1     4   2    200,000      941.4      1,389.9
N-1       2     4   3    180,000      904.3      1,349.6
N-2       3     2   1    160,000      860.5      1,209.7
S-2       4     2   1    140,000      805.3      1,157.3
