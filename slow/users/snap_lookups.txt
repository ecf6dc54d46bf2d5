(0, 0) and (4, 0)
(4, 0) and (4, 6)
(4, 0) and (10, 0)
(10, 0) at (100, 0)
(4, 0) at (40, 0)
[(0, 0) to (100, 0), (98, 3) to (41, 2)]
[(0, 0) to (100, 0), (98, 3) to (41, 2), (40, 4) to (40, 60)]
