[(0, 0), (4, 0), (10, 0)]
(0, 0) to (4, 0): [High Street with_edge]
(4, 0) to (4, 6): [Mill Lane with_edge]
(4, 0) to (10, 0): [High Street with_edge, bus route against_edge]
