OK WATCH g 1
REPORT g 1 25.00 11.994500
ASSIGNED 1 10.35645 1 1 0 10.42182
ASSIGNED 2 14.66632 2 0 0 14.75915
ASSIGNED 3 17.98727 2 1 1 18.10144
ASSIGNED 4 20.79873 2 2 0 20.93112
ASSIGNED 5 23.28616 3 1 0 23.43480
ASSIGNED 6 25.54454 2 2 2 25.70808
ASSIGNED 7 27.63027 3 2 1 27.80767
ASSIGNED 8 29.58002 4 0 0 29.77051
UNASSIGNED 9 31.41928
UNASSIGNED 10 33.16655
UNASSIGNED 11 34.83582
UNASSIGNED 12 36.43794
UNASSIGNED 13 37.98155
UNASSIGNED 14 40.91992
UNASSIGNED 15 42.32527
UNASSIGNED 16 43.69375
UNASSIGNED 17 45.02883
UNASSIGNED 18 46.33352
UNASSIGNED 19 47.61045
UNASSIGNED 20 48.86191
UNASSIGNED 21 50.08993
UNASSIGNED 22 51.29631
UNASSIGNED 23 52.48268
UNASSIGNED 24 53.65047
UNASSIGNED 25 54.80100
UNASSIGNED 26 55.93546
UNASSIGNED 27 57.05493
UNASSIGNED 28 58.16039
UNASSIGNED 29 60.33289
UNASSIGNED 30 61.40153
UNASSIGNED 31 62.45942
UNASSIGNED 32 63.50722
UNASSIGNED 33 64.54554
UNASSIGNED 34 65.57499
UNASSIGNED 35 66.59611
UNASSIGNED 36 67.60940
UNASSIGNED 37 68.61537
UNASSIGNED 38 69.61446
UNASSIGNED 39 70.60713
UNASSIGNED 40 71.59377
UNASSIGNED 41 72.57479
UNASSIGNED 42 73.55057
UNASSIGNED 43 74.52146
UNASSIGNED 44 76.44998
UNASSIGNED 45 77.40826
UNASSIGNED 46 78.36297
UNASSIGNED 47 79.31442
UNASSIGNED 48 80.26290
UNASSIGNED 49 81.20868
UNASSIGNED 50 82.15206
UNASSIGNED 51 83.09331
UNASSIGNED 52 84.03268
UNASSIGNED 53 85.90686
UNASSIGNED 54 86.84218
UNASSIGNED 55 87.77667
UNASSIGNED 56 88.71056
UNASSIGNED 57 89.64410
UNASSIGNED 58 91.51116
ASSIGNED 59 92.44517 11 2 1 92.25422
ASSIGNED 60 93.37983 8 8 0 93.20053
ASSIGNED 61 94.31539 11 3 0 94.14772
ASSIGNED 62 95.25210 10 4 4 95.09604
ASSIGNED 63 96.19023 11 3 2 96.04577
ASSIGNED 64 97.13002 10 6 0 96.99717
ASSIGNED 65 98.07175 11 4 1 97.95050
ASSIGNED 66 99.01567 10 6 2 98.90606
ASSIGNED 67 99.96207 9 6 5 99.86413
ASSIGNED 68 100.91123 12 0 0 100.82499
ASSIGNED 69 101.86342 12 1 1 101.78894
ASSIGNED 70 102.81895 12 2 0 102.75628
ASSIGNED 71 103.77813 11 5 2 103.72734
ASSIGNED 72 104.74125 12 2 2 104.70244
UNASSIGNED 73 106.68068
ASSIGNED 74 107.65767 11 6 1 107.65539
ASSIGNED 75 108.63999 12 4 0 108.65014
ASSIGNED 76 109.62803 12 3 3 109.65075
ASSIGNED 77 110.62218 12 4 2 110.65765
ASSIGNED 78 111.62287 11 6 3 111.67126
ASSIGNED 79 112.63053 10 8 2 112.69205
ASSIGNED 80 113.64564 13 1 0 113.72050
ASSIGNED 81 114.66868 10 6 6 114.75713
ASSIGNED 82 115.70019 13 2 1 115.80248
ASSIGNED 83 116.74071 12 4 4 116.85713
ASSIGNED 84 117.79084 13 3 0 117.92172
ASSIGNED 85 118.85122 12 6 0 118.99689
ASSIGNED 86 119.92253 13 3 2 120.08336
CELL 11.994500 0.001766 35
DONE g 1
OK STATUS g next PEAK 2 87
