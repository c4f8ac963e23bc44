
2584440627 13151 21 2 5197
