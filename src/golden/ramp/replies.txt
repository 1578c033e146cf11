OK WATCH r 1
REPORT r 1 100.00 4.009047
ASSIGNED 1 22.15600 1 0 0 22.15542
ASSIGNED 2 31.53400 1 1 0 31.53415
ASSIGNED 3 38.87700 1 1 1 38.87721
UNASSIGNED 4 45.03400
UNASSIGNED 5 45.36400
CELL 4.009047 0.000032 3
DONE r 1
REPORT r 2 100.00 4.008997
TOLERANCE 0.40000
ASSIGNED 1 22.15600 1 0 0 22.15570
ASSIGNED 2 31.53400 1 1 0 31.53455
ASSIGNED 3 38.87700 1 1 1 38.87771
ASSIGNED 4 45.03400 2 0 0 45.19874
ASSIGNED 5 45.36400 2 0 0 45.19874
CELL 4.008997 0.005318 5
SPLIT 2 0 0 4 5
TRANSITION 100.00
DONE r 2
REPORT r 3 100.00 4.008997
TOLERANCE 0.40000
ASSIGNED 1 22.15600 1 0 0 22.15570
ASSIGNED 2 31.53400 1 1 0 31.53455
ASSIGNED 3 38.87700 1 1 1 38.87771
ASSIGNED 4 45.03400 2 0 0 45.19874
ASSIGNED 5 45.36400 2 0 0 45.19874
CELL 4.008997 0.005318 5
SPLIT 2 0 0 4 5
TRANSITION 100.00
DONE r 3
REPORT r 4 100.00 4.009047
ASSIGNED 1 22.15600 1 0 0 22.15542
ASSIGNED 2 31.53400 1 1 0 31.53415
ASSIGNED 3 38.87700 1 1 1 38.87721
UNASSIGNED 4 45.03400
UNASSIGNED 5 45.36400
CELL 4.009047 0.000032 3
DONE r 4
REPORT r 5 100.00 4.009047
UNASSIGNED 1 21.86000
UNASSIGNED 2 31.01000
UNASSIGNED 3 38.31200
UNASSIGNED 4 44.44500
UNASSIGNED 5 50.11400
UNASSIGNED 6 55.19900
NOCELL 0
DONE r 5
REPORT r 6 100.00 4.070314
TOLERANCE 0.10000
ASSIGNED 1 21.86000 1 0 0 21.81781
ASSIGNED 2 31.01000 1 1 0 31.04743
ASSIGNED 3 38.31200 1 1 1 38.26905
ASSIGNED 4 44.44500 2 0 0 44.48112
ASSIGNED 5 50.11400 2 1 0 50.06996
ASSIGNED 6 55.19900 2 1 1 55.23429
CELL 4.070314 0.001639 6
DONE r 6
OK STATUS r next STEP 7
