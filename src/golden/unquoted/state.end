
3014158222 10280 9 2 4712
