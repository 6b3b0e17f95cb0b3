
2278162032 6173 11 2 3687
