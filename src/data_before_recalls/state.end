
1247797764 12296 25 2 6752
