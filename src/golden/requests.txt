RUN si F 5.431 1.540598 0.1
RUN BaTiO3_cooling-2.b P 4.009 1.540598 0.4
RUN w I 3.165 0.709317 0.05
STEP si 1 25
STEP BaTiO3_cooling-2.b 1 150
STEP w 1 10000
PEAK si 1 1 28.405
PEAK BaTiO3_cooling-2.b 1 1 22.156
PEAK w 1 1 18.235
PEAK si 1 2 47.238
PEAK BaTiO3_cooling-2.b 1 2 31.534
PEAK w 1 2 25.9
PEAK si 1 3 56.044
PEAK BaTiO3_cooling-2.b 1 3 38.878
PEAK w 1 3 31.862
PEAK si 1 4 106.50884
PEAK BaTiO3_cooling-2.b 1 4 45.199
PEAK w 1 4 36.955
PEAK si 1 5 136.51831
PEAK BaTiO3_cooling-2.b 1 5 70.4
PEAK w 1 5 12.87
END si 1 5
END BaTiO3_cooling-2.b 1 5
END w 1 5
STEP si 2 50
STEP BaTiO3_cooling-2.b 2 -10.25
END si 2 0
PEAK BaTiO3_cooling-2.b 2 1 45.38
STEP si 3 50
PEAK BaTiO3_cooling-2.b 2 2 22.01
PEAK si 3 1 28.38
PEAK BaTiO3_cooling-2.b 2 3 22.24
PEAK si 3 2 35
PEAK BaTiO3_cooling-2.b 2 4 31.48
PEAK si 3 3 28.38
PEAK BaTiO3_cooling-2.b 2 5 38.89
PEAK si 3 4 47.2
PEAK BaTiO3_cooling-2.b 2 6 44.88
END si 3 4
PEAK BaTiO3_cooling-2.b 2 7 45.2
STEP si 4 75.5
END BaTiO3_cooling-2.b 2 7
PEAK si 4 1 55.946
STEP BaTiO3_cooling-2.b 3 -273.15
PEAK si 4 2 28.357
PEAK BaTiO3_cooling-2.b 3 1 44.88
PEAK si 4 3 47.157
PEAK BaTiO3_cooling-2.b 3 2 45.38
PEAK si 4 4 0.00001
END BaTiO3_cooling-2.b 3 2
PEAK si 4 5 179.99999
END si 4 5
STEP si 5 100
PEAK si 5 1 28.34
PEAK si 5 2 47.13
RUN drift F 5.431 1.540598 0.1
STEP drift 1 25
PEAK drift 1 1 33.0
PEAK drift 1 2 47.25
PEAK drift 1 3 55.98
PEAK drift 1 4 58.72
PEAK drift 1 5 78.56
PEAK drift 1 6 94.81
PEAK drift 1 7 106.48
PEAK drift 1 8 113.88
PEAK drift 1 9 116.6
PEAK drift 1 10 127.39
PEAK drift 1 11 136.55
END drift 1 11
RUN lost F 5.431 1.540598 0.1
STEP lost 1 25
PEAK lost 1 1 28.54
PEAK lost 1 2 32.86
PEAK lost 1 3 69.07
END lost 1 3
RUN limits P 2 2 0.1
STEP limits 1 25
PEAK limits 1 1 59.89999
PEAK limits 1 2 59.9
PEAK limits 1 3 90.10001
END limits 1 3
STEP limits 2 25
PEAK limits 2 1 60.1
END limits 2 1
RUN halfway P 10 1 1
STEP halfway 1 25
PEAK halfway 1 1 59.16936
END halfway 1 1
RUN huge P 100 20 5
STEP huge 1 25
PEAK huge 1 1 11.4
PEAK huge 1 2 16.2
PEAK huge 1 3 19.9
END huge 1 3
RUN empty I 1 0.1 0.00001
