
1878955447 31322 57 2 5706
