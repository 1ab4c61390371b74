Oil       656.3 Sm3/d
Water     890.8 of 900 Sm3/d
Lift gas  140,000 of 280,000 Sm3/d, in steps of 20,000

Valve settings (rates in Sm3/d, pressures in bar)
Well  Steps      Gas    Oil  Water  Wellhead  Bottom
A-1       2   40,000  216.7  353.5      14.0   164.3
A-2    shut
N-1       5  100,000  439.6  537.3      22.4   160.9
N-3    shut

Why wells are shut, with the other valves as above
A-2  too little water handling is left
N-3  too little water handling is left

Pipelines (gas includes the reservoirs' own)
Pipeline  Liquid      Gas  Inlet  Outlet
Riser      976.9  124,178   18.5    14.0
North      976.9  124,178   22.4    18.5

Today's settings
Well  Steps      Gas    Oil    Water  Wellhead  Bottom
A-1       5  100,000  306.2    499.5      14.0   147.5
A-2       4   80,000   54.7    726.8      14.0   194.5
N-1       5  100,000  389.1    475.5      29.8   165.4
N-3       5  100,000   54.6  1,037.1      29.8   187.7
Oil       804.5 Sm3/d, which the plan changes by -148.2
Water     2,738.9 of 900 Sm3/d
Lift gas  380,000 of 280,000 Sm3/d
Breaks    gas, water

To reach the plan, turn the valves in this order:
Well  Order  From    To  Total gas  Total oil  Total water
A-1       1     5     2
A-2       1     4  shut
N-3       1     5  shut    140,000      656.3        890.8
Make turns with the same number together.

If K1 is lost, 0 Sm3/d of gas is left. Cut back in this order:
Well  Order  From    To  Total gas  Total oil  Total water
N-1       1     5  shut     40,000      216.7        353.5
A-1       2     2  shut          0        0.0          0.0
