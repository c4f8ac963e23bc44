
2501415902 20349 35 2 5410
