[(0, 0), (4, 0), (10, 0)] [2, 1] [0, 1]
[Run { edge: 1, segment: 1, direction: against_edge }] [with_edge, against_edge] [Edge { from: 0, to: 1 }, Edge { from: 1, to: 2 }]
(40, 0) (0, 0) to (40, 0) [(100, 0), (40, 0)]
a grid's spacing has to be at least 1, not 0
