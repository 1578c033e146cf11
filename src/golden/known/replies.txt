OK WATCH h 1
REPORT h 1 25.00 5.408248
ASSIGNED 1 28.54600 1 1 1 28.56425
ASSIGNED 2 33.07900 2 0 0 33.10106
ASSIGNED 3 47.48200 2 2 0 47.51344
ASSIGNED 4 56.34100 3 1 1 56.37887
ASSIGNED 5 76.69800 3 3 1 76.75497
ASSIGNED 6 76.86900 3 3 1 76.75497
CELL 5.408248 0.002145 6
SPLIT 3 3 1 5 6
TRANSITION 25.00
DONE h 1
REPORT h 2 25.00 5.408823
KNOWN 1 76.86900 1 76.86759
ASSIGNED 2 28.54600 1 1 1 28.56115
ASSIGNED 3 33.07900 2 0 0 33.09744
ASSIGNED 4 47.48200 2 2 0 47.50808
ASSIGNED 5 56.34100 3 1 1 56.37234
ASSIGNED 6 76.69800 3 3 1 76.74532
ASSIGNED 7 76.84000 3 3 1 76.74532
UNASSIGNED 8 76.86900
CELL 5.408823 0.001781 6
SPLIT 3 3 1 6 7
TRANSITION 25.00
DONE h 2
REPORT h 3 25.00 5.408823
KNOWN 1 76.88759 2 76.86759
KNOWN 2 76.84759 1 76.86759
NOCELL 0
DONE h 3
REPORT h 4 1025.00 5.408823
KNOWN 1 76.15000 1 76.14768
ASSIGNED 2 76.86900 3 3 1 76.74532
NOCELL 1
DONE h 4
OK STATUS h next STEP 5
OK WATCH s 1
REPORT s 1 25.00 5.411610
UNASSIGNED 1 0.10000
ASSIGNED 2 28.64300 1 1 1 28.64325
ASSIGNED 3 33.17600 2 0 0 33.17596
ASSIGNED 4 47.57400 2 2 0 47.57383
ASSIGNED 5 56.42900 3 1 1 56.42904
KNOWN 6 39.85300 1 39.75897
KNOWN 7 46.33100 2 46.23887
KNOWN 8 67.54500 3 67.46145
SHIFT 0.10023 3
CELL 5.411610 0.000011 4
DONE s 1
REPORT s 2 25.00 5.401125
ASSIGNED 1 28.64300 1 1 1 28.60273
ASSIGNED 2 33.17600 2 0 0 33.14597
ASSIGNED 3 47.57400 2 2 0 47.57997
ASSIGNED 4 56.42900 3 1 1 56.45988
KNOWN 5 39.85300 1 39.75897
NOSHIFT 1
CELL 5.401125 0.002022 4
DONE s 2
REPORT s 3 25.00 5.401125
ASSIGNED 1 28.64300 1 1 1 28.60273
ASSIGNED 2 33.17600 2 0 0 33.14597
ASSIGNED 3 47.57400 2 2 0 47.57997
ASSIGNED 4 56.42900 3 1 1 56.45988
KNOWN 5 40.70000 1 39.75897
KNOWN 6 47.20000 2 46.23887
NOSHIFT 2
CELL 5.401125 0.002022 4
DONE s 3
REPORT s 4 25.00 5.459986
KNOWN 1 39.85300 1 39.75897
KNOWN 2 46.33100 2 46.23887
KNOWN 3 67.54500 3 67.46145
ASSIGNED 4 28.38500 1 1 1 28.38509
ASSIGNED 5 32.87400 2 0 0 32.87464
ASSIGNED 6 47.12800 2 2 0 47.12781
ASSIGNED 7 55.88700 3 1 1 55.88623
ASSIGNED 8 58.60000 2 2 2 58.60013
ASSIGNED 9 68.79300 4 0 0 68.79329
SHIFT 0.10023 3
CELL 5.459986 0.000019 6
DONE s 4
OK STATUS s next STEP 5
