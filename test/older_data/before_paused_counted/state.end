
714256771 26036 46 2 5706
