# A drive that runs north through the foot of the stope, and was open before the blast. Its name
# doesn't begin with "prior", so it's only used if it's given by --prior.
v 5001 11950 940
v 5005 11950 940
v 5005 12070 940
v 5001 12070 940
v 5001 11950 944
v 5005 11950 944
v 5005 12070 944
v 5001 12070 944
f 1 3 2
f 1 4 3
f 5 6 7
f 5 7 8
f 1 2 6
f 1 6 5
f 2 3 7
f 2 7 6
f 3 4 8
f 3 8 7
f 4 1 5
f 4 5 8
