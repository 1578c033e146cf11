
1087602558 363 12 1 15
