RUN r P 4.009 1.540598 0.05
TOLERANCE r 7 0.4
TOLERANCE r 4 0.05
STEP r 1 100
PEAK r 1 1 22.156
PEAK r 1 2 31.534
PEAK r 1 3 38.877
PEAK r 1 4 45.034
PEAK r 1 5 45.364
END r 1 5
TOLERANCE r 1 0.05
STEP r 2 100
PEAK r 2 1 22.156
PEAK r 2 2 31.534
PEAK r 2 3 38.877
PEAK r 2 4 45.034
TOLERANCE r 2 0.4
PEAK r 2 5 45.364
END r 2 5
STEP r 3 100
PEAK r 3 1 22.156
PEAK r 3 2 31.534
PEAK r 3 3 38.877
PEAK r 3 4 45.034
PEAK r 3 5 45.364
END r 3 5
STEP r 4 100
PEAK r 4 1 22.156
PEAK r 4 2 31.534
PEAK r 4 3 38.877
PEAK r 4 4 45.034
PEAK r 4 5 45.364
END r 4 5
STEP r 5 100
PEAK r 5 1 21.86
PEAK r 5 2 31.01
PEAK r 5 3 38.312
PEAK r 5 4 44.445
PEAK r 5 5 50.114
PEAK r 5 6 55.199
END r 5 6
TOLERANCE r 6 0.1
STEP r 6 100
PEAK r 6 1 21.86
PEAK r 6 2 31.01
PEAK r 6 3 38.312
PEAK r 6 4 44.445
PEAK r 6 5 50.114
PEAK r 6 6 55.199
END r 6 6
