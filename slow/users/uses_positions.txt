(4, 0) is at (40, 0)
[(100, 0), (40, 0)]
[(0, 0) to (40, 0), (40, 0) to (100, 0)]
1
the position of node 1 is beyond the range of an Int
