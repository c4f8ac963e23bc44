
1347376838 25544 45 2 5705
