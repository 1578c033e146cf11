
3088660736 2151 70 1 15
