5.7
8.0
