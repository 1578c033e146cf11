OK WATCH si 1
REPORT si 1 25.00 5.437996
ASSIGNED 1 28.40500 1 1 1 28.40470
ASSIGNED 2 47.23800 2 2 0 47.23767
ASSIGNED 3 56.04400 3 1 1 56.04316
ASSIGNED 4 106.50884 4 4 0 106.50895
ASSIGNED 5 136.51831 5 3 3 136.51853
CELL 5.437996 0.000008 5
DONE si 1
REPORT si 2 50.00 5.437996
NOCELL 0
DONE si 2
REPORT si 3 50.00 5.437996
ASSIGNED 1 28.38000 1 1 1 28.40470
UNASSIGNED 2 35.00000
UNASSIGNED 3 28.38000
ASSIGNED 4 47.20000 2 2 0 47.23767
NOCELL 2
DONE si 3
REPORT si 4 75.50 5.446741
ASSIGNED 1 55.94600 3 1 1 55.94527
ASSIGNED 2 28.35700 1 1 1 28.35814
ASSIGNED 3 47.15700 2 2 0 47.15723
UNASSIGNED 4 0.00001
UNASSIGNED 5 179.99999
CELL 5.446741 0.000063 3
DONE si 4
OK STATUS si next PEAK 5 3
OK WATCH BaTiO3_cooling-2.b 1
REPORT BaTiO3_cooling-2.b 1 150.00 4.008975
ASSIGNED 1 22.15600 1 0 0 22.15582
ASSIGNED 2 31.53400 1 1 0 31.53473
ASSIGNED 3 38.87800 1 1 1 38.87793
ASSIGNED 4 45.19900 2 0 0 45.19900
ASSIGNED 5 70.40000 3 0 0 70.39980
CELL 4.008975 0.000014 5
DONE BaTiO3_cooling-2.b 1
REPORT BaTiO3_cooling-2.b 2 -10.25 4.012473
ASSIGNED 1 45.38000 2 0 0 45.15742
ASSIGNED 2 22.01000 1 0 0 22.13626
ASSIGNED 3 22.24000 1 0 0 22.13626
ASSIGNED 4 31.48000 1 1 0 31.50652
ASSIGNED 5 38.89000 1 1 1 38.84268
ASSIGNED 6 44.88000 2 0 0 45.15742
ASSIGNED 7 45.20000 2 0 0 45.15742
CELL 4.012473 0.006355 7
SPLIT 1 0 0 2 3
SPLIT 2 0 0 1 6 7
TRANSITION -10.25
DONE BaTiO3_cooling-2.b 2
REPORT BaTiO3_cooling-2.b 3 -273.15 4.012473
ASSIGNED 1 44.88000 2 0 0 45.15742
ASSIGNED 2 45.38000 2 0 0 45.15742
NOCELL 2
SPLIT 2 0 0 1 2
TRANSITION -273.15
DONE BaTiO3_cooling-2.b 3
OK STATUS BaTiO3_cooling-2.b next STEP 4
OK WATCH w 1
REPORT w 1 10000.00 3.165107
ASSIGNED 1 18.23500 1 1 0 18.23577
ASSIGNED 2 25.90000 2 0 0 25.90053
ASSIGNED 3 31.86200 2 1 1 31.86107
ASSIGNED 4 36.95500 2 2 0 36.95505
UNASSIGNED 5 12.87000
CELL 3.165107 0.000041 4
DONE w 1
OK STATUS w next STEP 2
OK WATCH drift 1
REPORT drift 1 25.00 5.436265
ASSIGNED 1 33.00000 2 0 0 32.92560
ASSIGNED 2 47.25000 2 2 0 47.25363
ASSIGNED 3 55.98000 3 1 1 56.06258
ASSIGNED 4 58.72000 2 2 2 58.79301
ASSIGNED 5 78.56000 4 2 0 78.64510
ASSIGNED 6 94.81000 5 1 1 94.83028
ASSIGNED 7 106.48000 4 4 0 106.55784
ASSIGNED 8 113.88000 5 3 1 113.91934
UNASSIGNED 9 116.60000
ASSIGNED 10 127.39000 6 2 0 127.31732
ASSIGNED 11 136.55000 5 3 3 136.61012
CELL 5.437157 0.000719 10
DONE drift 1
OK STATUS drift next STEP 2
OK WATCH lost 1
REPORT lost 1 25.00 5.431000
ASSIGNED 1 28.54000 1 1 1 28.44206
ASSIGNED 2 32.86000 2 0 0 32.95843
ASSIGNED 3 69.07000 4 0 0 69.12918
CELL 5.434411 0.005928 3
DONE lost 1
OK STATUS lost next STEP 2
OK WATCH limits 1
REPORT limits 1 25.00 2.000000
UNASSIGNED 1 59.89999
ASSIGNED 2 59.90000 1 0 0 60.00000
UNASSIGNED 3 90.10001
NOCELL 1
DONE limits 1
REPORT limits 2 25.00 2.000000
ASSIGNED 1 60.10000 1 0 0 60.00000
NOCELL 1
DONE limits 2
OK STATUS limits next STEP 3
OK WATCH halfway 1
REPORT halfway 1 25.00 10.000000
ASSIGNED 1 59.16936 9 4 0 59.00255
NOCELL 1
DONE halfway 1
OK STATUS halfway next STEP 2
OK WATCH huge 1
REPORT huge 1 25.00 100.000000
ASSIGNED 1 11.40000 1 0 0 11.47834
ASSIGNED 2 16.20000 1 1 0 16.26020
ASSIGNED 3 19.90000 1 1 1 19.94844
NOCELL 3
DONE huge 1
OK STATUS huge next STEP 2
OK WATCH empty 1
OK STATUS empty next STEP 1
