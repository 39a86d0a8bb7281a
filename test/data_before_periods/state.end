
1473358425 5252 12 2 3827
