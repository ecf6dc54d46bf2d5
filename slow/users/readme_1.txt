(10/3, 10/3)
on
(3, 3)
right
(0, 0) to (10/3, 10/3)
(10/3, 10/3) to (10, 10)
[0, 1, 2]
