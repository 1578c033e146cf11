OK WATCH r 1
REPORT r 1 25.00 24.040956
ASSIGNED 1 0.98000 1 0 0 0.97715
ASSIGNED 2 1.69400 1 1 1 1.69251
ASSIGNED 3 1.95900 2 0 0 1.95437
ASSIGNED 4 2.16600 2 1 0 2.18507
ASSIGNED 5 2.40000 2 1 1 2.39366
ASSIGNED 6 2.76900 2 2 0 2.76402
ASSIGNED 7 3.23900 3 1 1 3.24122
ASSIGNED 8 167.34900 116 11 3 167.34898
CELL 24.040956 0.000190 8
DONE r 1
OK STATUS r next STEP 2
