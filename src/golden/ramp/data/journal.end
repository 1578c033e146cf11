
2085788104 1486 51 1 15
