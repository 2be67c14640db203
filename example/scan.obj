# The hangingwall has caved in the middle, and a hump was left on the footwall.
v 5000 12000 940
v 5006 12000 940
v 5006 12020 940
v 5000 12020 940
v 4995 12000 955
v 5001 12000 955
v 5001 12020 955
v 4995 12020 955
v 5004.5 12012 950
v 4999.5 12008 944
f 1 3 2
f 1 4 3
f 5 6 7
f 5 7 8
f 1 2 6
f 1 6 5
f 3 4 8
f 3 8 7
f 2 3 9
f 3 7 9
f 7 6 9
f 6 2 9
f 4 1 10
f 1 5 10
f 5 8 10
f 8 4 10
