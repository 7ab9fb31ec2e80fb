0.05
0.00
0.05
0.10
0.15
0.20
0.25
0.30
0.35
7516192768
axis 1's fixed_max
the plot's height
axis 2's level
no ticks are possible, because of max_ticks
