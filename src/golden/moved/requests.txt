RUN c F 5.4116 1.540598 0.1
STEP c 1 25
PEAK c 1 1 28.288
PEAK c 1 2 32.778
PEAK c 1 3 47.036
PEAK c 1 4 55.798
PEAK c 1 5 58.513
PEAK c 1 6 68.710
PEAK c 1 7 25.578
PEAK c 1 8 35.152
PEAK c 1 9 25.578
END c 1 9
STEP c 2 50
PEAK c 2 1 28.288
PEAK c 2 2 32.778
PEAK c 2 3 47.036
END c 2 3
STEP c 3 75
PEAK c 3 1 27.820
PEAK c 3 2 32.192
PEAK c 3 3 32.272
PEAK c 3 4 46.228
PEAK c 3 5 54.816
PEAK c 3 6 57.474
PEAK c 3 7 67.445
END c 3 7
RUN g I 12.01 1.540598 0.5
STEP g 1 25
PEAK g 1 1 10.35645
PEAK g 1 2 14.66632
PEAK g 1 3 17.98727
PEAK g 1 4 20.79873
PEAK g 1 5 23.28616
PEAK g 1 6 25.54454
PEAK g 1 7 27.63027
PEAK g 1 8 29.58002
PEAK g 1 9 31.41928
PEAK g 1 10 33.16655
PEAK g 1 11 34.83582
PEAK g 1 12 36.43794
PEAK g 1 13 37.98155
PEAK g 1 14 40.91992
PEAK g 1 15 42.32527
PEAK g 1 16 43.69375
PEAK g 1 17 45.02883
PEAK g 1 18 46.33352
PEAK g 1 19 47.61045
PEAK g 1 20 48.86191
PEAK g 1 21 50.08993
PEAK g 1 22 51.29631
PEAK g 1 23 52.48268
PEAK g 1 24 53.65047
PEAK g 1 25 54.80100
PEAK g 1 26 55.93546
PEAK g 1 27 57.05493
PEAK g 1 28 58.16039
PEAK g 1 29 60.33289
PEAK g 1 30 61.40153
PEAK g 1 31 62.45942
PEAK g 1 32 63.50722
PEAK g 1 33 64.54554
PEAK g 1 34 65.57499
PEAK g 1 35 66.59611
PEAK g 1 36 67.60940
PEAK g 1 37 68.61537
PEAK g 1 38 69.61446
PEAK g 1 39 70.60713
PEAK g 1 40 71.59377
PEAK g 1 41 72.57479
PEAK g 1 42 73.55057
PEAK g 1 43 74.52146
PEAK g 1 44 76.44998
PEAK g 1 45 77.40826
PEAK g 1 46 78.36297
PEAK g 1 47 79.31442
PEAK g 1 48 80.26290
PEAK g 1 49 81.20868
PEAK g 1 50 82.15206
PEAK g 1 51 83.09331
PEAK g 1 52 84.03268
PEAK g 1 53 85.90686
PEAK g 1 54 86.84218
PEAK g 1 55 87.77667
PEAK g 1 56 88.71056
PEAK g 1 57 89.64410
PEAK g 1 58 91.51116
PEAK g 1 59 92.44517
PEAK g 1 60 93.37983
PEAK g 1 61 94.31539
PEAK g 1 62 95.25210
PEAK g 1 63 96.19023
PEAK g 1 64 97.13002
PEAK g 1 65 98.07175
PEAK g 1 66 99.01567
PEAK g 1 67 99.96207
PEAK g 1 68 100.91123
PEAK g 1 69 101.86342
PEAK g 1 70 102.81895
PEAK g 1 71 103.77813
PEAK g 1 72 104.74125
PEAK g 1 73 106.68068
PEAK g 1 74 107.65767
PEAK g 1 75 108.63999
PEAK g 1 76 109.62803
PEAK g 1 77 110.62218
PEAK g 1 78 111.62287
PEAK g 1 79 112.63053
PEAK g 1 80 113.64564
PEAK g 1 81 114.66868
PEAK g 1 82 115.70019
PEAK g 1 83 116.74071
PEAK g 1 84 117.79084
PEAK g 1 85 118.85122
PEAK g 1 86 119.92253
END g 1 86
