OK WATCH c 1
REPORT c 1 25.00 5.459992
ASSIGNED 1 28.28800 1 1 1 28.28789
ASSIGNED 2 32.77800 2 0 0 32.77847
ASSIGNED 3 47.03600 2 2 0 47.03588
ASSIGNED 4 55.79800 3 1 1 55.79762
ASSIGNED 5 58.51300 2 2 2 58.51265
ASSIGNED 6 68.71000 4 0 0 68.71051
UNASSIGNED 7 25.57800
UNASSIGNED 8 35.15200
UNASSIGNED 9 25.57800
CELL 5.459992 0.000016 6
DONE c 1
REPORT c 2 50.00 5.460000
ASSIGNED 1 28.28800 1 1 1 28.28784
ASSIGNED 2 32.77800 2 0 0 32.77842
ASSIGNED 3 47.03600 2 2 0 47.03581
CELL 5.460000 0.000028 3
DONE c 2
REPORT c 3 75.00 5.550010
ASSIGNED 1 27.82000 1 1 1 27.81976
ASSIGNED 2 32.19200 2 0 0 32.23221
ASSIGNED 3 32.27200 2 0 0 32.23221
ASSIGNED 4 46.22800 2 2 0 46.22828
ASSIGNED 5 54.81600 3 1 1 54.81580
ASSIGNED 6 57.47400 2 2 2 57.47413
ASSIGNED 7 67.44500 4 0 0 67.44477
CELL 5.550010 0.000937 7
SPLIT 2 0 0 2 3
TRANSITION 75.00
DONE c 3
OK STATUS c next STEP 4
OK WATCH g 1
REPORT g 1 25.00 12.070000
ASSIGNED 1 10.35645 1 1 0 10.35645
ASSIGNED 2 14.66632 2 0 0 14.66632
ASSIGNED 3 17.98727 2 1 1 17.98727
ASSIGNED 4 20.79873 2 2 0 20.79873
ASSIGNED 5 23.28616 3 1 0 23.28616
ASSIGNED 6 25.54454 2 2 2 25.54454
ASSIGNED 7 27.63027 3 2 1 27.63027
ASSIGNED 8 29.58002 4 0 0 29.58002
ASSIGNED 9 31.41928 4 1 1 31.41928
ASSIGNED 10 33.16655 4 2 0 33.16655
ASSIGNED 11 34.83582 3 3 2 34.83582
ASSIGNED 12 36.43794 4 2 2 36.43794
ASSIGNED 13 37.98155 5 1 0 37.98155
ASSIGNED 14 40.91992 5 2 1 40.91992
ASSIGNED 15 42.32527 4 4 0 42.32527
ASSIGNED 16 43.69375 5 3 0 43.69375
ASSIGNED 17 45.02883 6 0 0 45.02883
ASSIGNED 18 46.33352 6 1 1 46.33352
ASSIGNED 19 47.61045 6 2 0 47.61045
ASSIGNED 20 48.86191 5 4 1 48.86191
ASSIGNED 21 50.08993 6 2 2 50.08993
ASSIGNED 22 51.29631 6 3 1 51.29631
ASSIGNED 23 52.48268 4 4 4 52.48268
ASSIGNED 24 53.65047 7 1 0 53.65047
ASSIGNED 25 54.80100 6 4 0 54.80100
ASSIGNED 26 55.93546 7 2 1 55.93546
ASSIGNED 27 57.05493 6 4 2 57.05493
ASSIGNED 28 58.16039 7 3 0 58.16039
ASSIGNED 29 60.33289 7 3 2 60.33289
ASSIGNED 30 61.40153 8 0 0 61.40153
ASSIGNED 31 62.45942 8 1 1 62.45942
ASSIGNED 32 63.50722 8 2 0 63.50722
ASSIGNED 33 64.54554 6 5 3 64.54554
ASSIGNED 34 65.57499 8 2 2 65.57499
ASSIGNED 35 66.59611 8 3 1 66.59611
ASSIGNED 36 67.60940 6 6 2 67.60940
ASSIGNED 37 68.61537 7 5 2 68.61537
ASSIGNED 38 69.61446 8 4 0 69.61446
ASSIGNED 39 70.60713 9 1 0 70.60713
ASSIGNED 40 71.59377 8 4 2 71.59377
ASSIGNED 41 72.57479 9 2 1 72.57479
ASSIGNED 42 73.55057 6 6 4 73.55057
ASSIGNED 43 74.52146 9 3 0 74.52146
ASSIGNED 44 76.44998 9 3 2 76.44998
ASSIGNED 45 77.40826 8 4 4 77.40826
ASSIGNED 46 78.36297 9 4 1 78.36297
ASSIGNED 47 79.31442 10 0 0 79.31442
ASSIGNED 48 80.26290 10 1 1 80.26290
ASSIGNED 49 81.20868 10 2 0 81.20868
ASSIGNED 50 82.15206 9 5 0 82.15206
ASSIGNED 51 83.09331 10 2 2 83.09331
ASSIGNED 52 84.03268 10 3 1 84.03268
ASSIGNED 53 85.90686 8 7 1 85.90686
ASSIGNED 54 86.84218 10 4 0 86.84218
ASSIGNED 55 87.77667 10 3 3 87.77667
ASSIGNED 56 88.71056 10 4 2 88.71056
ASSIGNED 57 89.64410 11 1 0 89.64410
ASSIGNED 58 91.51116 11 2 1 91.51116
ASSIGNED 59 92.44517 8 8 0 92.44517
ASSIGNED 60 93.37983 11 3 0 93.37983
ASSIGNED 61 94.31539 10 4 4 94.31539
ASSIGNED 62 95.25210 11 3 2 95.25210
ASSIGNED 63 96.19023 10 6 0 96.19023
ASSIGNED 64 97.13002 11 4 1 97.13002
ASSIGNED 65 98.07175 10 6 2 98.07175
ASSIGNED 66 99.01567 9 6 5 99.01567
ASSIGNED 67 99.96207 12 0 0 99.96207
ASSIGNED 68 100.91123 12 1 1 100.91123
ASSIGNED 69 101.86342 12 2 0 101.86342
ASSIGNED 70 102.81895 11 5 2 102.81895
ASSIGNED 71 103.77813 12 2 2 103.77813
ASSIGNED 72 104.74125 12 3 1 104.74125
ASSIGNED 73 106.68068 11 6 1 106.68068
ASSIGNED 74 107.65767 12 4 0 107.65767
ASSIGNED 75 108.63999 12 3 3 108.63999
ASSIGNED 76 109.62803 12 4 2 109.62803
ASSIGNED 77 110.62218 11 6 3 110.62218
ASSIGNED 78 111.62287 10 8 2 111.62287
ASSIGNED 79 112.63053 13 1 0 112.63053
ASSIGNED 80 113.64564 10 6 6 113.64564
ASSIGNED 81 114.66868 13 2 1 114.66868
ASSIGNED 82 115.70019 12 4 4 115.70019
ASSIGNED 83 116.74071 13 3 0 116.74071
ASSIGNED 84 117.79084 12 6 0 117.79084
ASSIGNED 85 118.85122 13 3 2 118.85122
ASSIGNED 86 119.92253 12 6 2 119.92253
CELL 12.070000 0.000000 86
DONE g 1
OK STATUS g next STEP 2
