(0, 0)
(3/2, 1/2)
(3, 1)
(0, 0) to (3/2, 1/2)
(3/2, 1/2) to (3, 1)
