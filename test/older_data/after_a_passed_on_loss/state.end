
97253351 24692 42 2 5814
