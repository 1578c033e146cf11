RUN h F 5.4116 1.540598 0.2
STEP h 1 25
PEAK h 1 1 28.546
PEAK h 1 2 33.079
PEAK h 1 3 47.482
PEAK h 1 4 56.341
PEAK h 1 5 76.698
PEAK h 1 6 76.869
END h 1 6
STEP h 2 25
PEAK h 2 1 76.869
PEAK h 2 2 28.546
PEAK h 2 3 33.079
PEAK h 2 4 47.482
PEAK h 2 5 56.341
PEAK h 2 6 76.698
PEAK h 2 7 76.840
PEAK h 2 8 76.869
LINE h 1 holder 1.2392 8 0.05
END h 2 8
LINE h 2 holder 1.2392 8 0.05
STEP h 3 25
PEAK h 3 1 76.88759
PEAK h 3 2 76.84759
END h 3 2
STEP h 4 1025
PEAK h 4 1 76.150
PEAK h 4 2 76.869
END h 4 2
RUN s F 5.4116 1.540598 0.1
LINE s 1 standard 2.2653 9 1
LINE s 2 standard 1.9618 9 1
LINE s 3 standard 1.3872 9 0.15
STEP s 1 25
PEAK s 1 1 0.1
PEAK s 1 2 28.643
PEAK s 1 3 33.176
PEAK s 1 4 47.574
PEAK s 1 5 56.429
PEAK s 1 6 39.853
PEAK s 1 7 46.331
PEAK s 1 8 67.545
END s 1 8
STEP s 2 25
PEAK s 2 1 28.643
PEAK s 2 2 33.176
PEAK s 2 3 47.574
PEAK s 2 4 56.429
PEAK s 2 5 39.853
END s 2 5
STEP s 3 25
PEAK s 3 1 28.643
PEAK s 3 2 33.176
PEAK s 3 3 47.574
PEAK s 3 4 56.429
PEAK s 3 5 40.700
PEAK s 3 6 47.200
END s 3 6
STEP s 4 25
PEAK s 4 1 39.853
PEAK s 4 2 46.331
PEAK s 4 3 67.545
PEAK s 4 4 28.385
PEAK s 4 5 32.874
PEAK s 4 6 47.128
PEAK s 4 7 55.887
PEAK s 4 8 58.600
PEAK s 4 9 68.793
END s 4 9
