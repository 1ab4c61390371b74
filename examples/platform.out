Oil       1,350.2 Sm3/d
Water     2,192.8 of 2,400 Sm3/d
Lift gas  450,000 of 450,000 Sm3/d, in steps of 5,000

Valve settings (rates in Sm3/d, pressures in bar)
Well  Steps      Gas    Oil  Water  Wellhead  Bottom
A-1      21  105,000  309.8  505.5      14.0   146.8
A-2    shut
N-1      24  120,000  428.7  523.9      27.7   161.9
N-2      14   70,000  167.0  475.2      27.7   174.3
N-3    shut
S-1      18   90,000  231.0  490.8      26.8   189.9
S-2      13   65,000  213.7  197.3      26.8   174.3
S-3    shut

Why wells are shut, with the other valves as above
A-2  too little gas and water handling are left
N-3  it would add no oil, once its push on other wells is counted
S-3  it has no stable flow against its back pressure, or lift gas can't get into it

Pipelines (gas includes the reservoirs' own)
Pipeline   Liquid      Gas  Inlet  Outlet
Riser     2,727.6  408,890   18.4    14.0
North     1,594.8  222,760   27.7    18.4
South     1,132.9  186,130   26.8    18.4

If K-101 is lost, 170,000 Sm3/d of gas is left. Cut back in this order:
Well  Order  From  To  Total gas  Total oil  Total water
N-2       1    14   5    405,000    1,290.0      1,992.0
A-1       2    21   8    340,000    1,196.8      1,840.0
S-1       3    18   6    280,000    1,110.0      1,643.5
S-2       4    13   5    240,000    1,052.5      1,598.0
N-1       5    24  10    170,000      945.3      1,481.1

If K-102 is lost, 280,000 Sm3/d of gas is left. Cut back in this order:
Well  Order  From  To  Total gas  Total oil  Total water
S-2       1    13   8    425,000    1,324.4      2,174.4
S-1       2    18  11    390,000    1,288.9      2,091.6
A-1       3    21  13    350,000    1,246.9      2,023.0
N-1       4    24  16    310,000    1,204.6      1,980.6
N-2       5    14   8    280,000    1,173.0      1,872.2
