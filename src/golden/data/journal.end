
2730961958 3459 96 1 15
