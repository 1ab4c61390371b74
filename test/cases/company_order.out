Oil       137.8 Sm3/d
Water     123.4 of 1,400 Sm3/d
Lift gas  240,000 of 260,000 Sm3/d, in steps of 20,000

Valve settings (rates in Sm3/d, pressures in bar)
Well  Steps     Gas   Oil  Water  Wellhead  Bottom
A         4  80,000  77.8   33.3      71.2   155.1
B         4  80,000   4.4    6.6      71.2   126.5
C         4  80,000  55.7   83.5      71.2   158.4

Pipelines (gas includes the reservoirs' own)
Pipeline  Liquid      Gas  Inlet  Outlet
Riser      261.2  244,483   71.2    12.0

If K1 is lost, 140,000 Sm3/d of gas is left. Cut back in this order:
Well  Order  From    To  Total gas  Total oil  Total water
B         1     4  shut    160,000       73.2         65.2
C         2     4     3    140,000       48.4         37.6

If K2 is lost, 120,000 Sm3/d of gas is left. Cut back in this order:
Well  Order  From    To  Total gas  Total oil  Total water
B         1     4  shut    160,000       73.2         65.2
C         2     4     2    120,000       28.4         12.7
