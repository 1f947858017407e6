3 20
5 7
12 1
3 4
8 70000
2 9
