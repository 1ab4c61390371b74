Oil       1,349.3 Sm3/d
Water     2,199.2 of 2,400 Sm3/d
Lift gas  450,000 of 450,000 Sm3/d, in steps of 5,000

Valve settings (rates in Sm3/d, pressures in bar)
Well  Steps      Gas    Oil  Water  Wellhead  Bottom
A-1      22  110,000  313.2  511.0      14.0   146.1
A-2    shut
N-1      22  110,000  419.6  512.8      27.3   162.7
N-2      14   70,000  168.3  479.1      27.3   174.0
N-3    shut
S-1      19   95,000  235.1  499.6      27.0   189.1
S-2      13   65,000  213.0  196.6      27.0   174.5
S-3    shut

Why wells are shut, with the other valves as above
A-2  too little gas and water handling are left
N-3  it would add no oil, once its push on other wells is counted
S-3  it has no stable flow against its back pressure, or lift gas can't get into it

Pipelines (gas includes the reservoirs' own)
Pipeline   Liquid      Gas  Inlet  Outlet
Riser     2,724.2  403,704   18.4    14.0
North     1,579.9  212,336   27.3    18.4
South     1,144.3  191,369   27.0    18.4

Today's settings
Well  Steps      Gas    Oil  Water  Wellhead  Bottom
A-1      24  120,000  319.1  520.6      14.0   145.0
A-2    shut
N-1      22  110,000  419.5  512.8      27.3   162.7
N-2      14   70,000  168.3  479.1      27.3   174.0
N-3    shut
S-1      22  110,000  250.1  531.4      26.6   186.2
S-2       8   40,000  180.3  166.5      26.6   181.5
S-3    shut
Oil       1,337.4 Sm3/d, which the plan changes by +11.9
Water     2,210.3 of 2,400 Sm3/d
Lift gas  450,000 of 450,000 Sm3/d

To reach the plan, turn the valves in this order:
Well  Order  From  To  Total gas  Total oil  Total water
A-1       1    24  22    440,000    1,331.5      2,200.7
S-1       2    22  19    425,000    1,323.3      2,180.6
S-2       3     8  13    450,000    1,349.3      2,199.2

If K-101 is lost, 170,000 Sm3/d of gas is left. Cut back in this order:
Well  Order  From  To  Total gas  Total oil  Total water
N-2       1    14   5    405,000    1,289.2      1,998.4
A-1       2    22   8    335,000    1,192.7      1,841.0
S-1       3    19   6    270,000    1,102.3      1,635.9
S-2       4    13   5    230,000    1,044.4      1,590.0
N-1       5    22  10    170,000      945.3      1,481.1

If K-102 is lost, 280,000 Sm3/d of gas is left. Cut back in this order:
Well  Order  From  To  Total gas  Total oil  Total water
S-1       1    19  11    410,000    1,309.7      2,107.6
S-2       2    13   8    385,000    1,284.4      2,089.7
A-1       3    22  13    340,000    1,239.0      2,015.5
N-2       4    14   8    310,000    1,207.2      1,907.1
N-1       5    22  16    280,000    1,173.0      1,872.2
