0:00:30  ** restore s a
0:00:30  a refuses the order, since s is running on a
0:01:00  ** freeze a
0:01:05  ** restore s b
0:01:05  b refuses the order, since s is running on a
0:01:06  ** restore s a
0:01:06  a misses the order, since it's frozen

SERVICE  AT 0:01:07   STOPPED FOR  DATA LOST
s        stayed on a  -            -

No service ran twice at once, or restarted by itself from a copy that was too old.
