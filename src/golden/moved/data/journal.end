
4083177288 3539 116 1 15
