# A stope 6 m wide, 20 m long and 15 m high, which dips to the east.
v 5000 12000 940
v 5006 12000 940
v 5006 12020 940
v 5000 12020 940
v 4995 12000 955
v 5001 12000 955
v 5001 12020 955
v 4995 12020 955
f 1 3 2
f 1 4 3
f 5 6 7
f 5 7 8
f 1 2 6
f 1 6 5
f 2 3 7
f 2 7 6
f 3 4 8
f 3 8 7
f 4 1 5
f 4 5 8
