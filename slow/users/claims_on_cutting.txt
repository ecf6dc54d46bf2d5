true [0, 1]
3/2 1/2 (2, 0) (1.5, 0.5)
true true (1, 0)
