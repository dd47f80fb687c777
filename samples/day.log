# time   temperature (°C)
00:00   12.5
03:00    4.25
06:00    1.5
09:00   18
12:00   33.75
14:30   41.5
18:00   29
21:00   17
