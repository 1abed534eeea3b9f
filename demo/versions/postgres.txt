13
15
17
