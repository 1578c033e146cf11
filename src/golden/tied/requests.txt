RUN r P 23.75 0.41 0.05
STEP r 1 25
PEAK r 1 1 0.98
PEAK r 1 2 1.694
PEAK r 1 3 1.959
PEAK r 1 4 2.166
PEAK r 1 5 2.4
PEAK r 1 6 2.769
PEAK r 1 7 3.239
PEAK r 1 8 167.349
END r 1 8
