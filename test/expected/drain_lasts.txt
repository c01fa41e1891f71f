0:01:00  ** drain b
0:02:00  ** boot b
0:02:03  b hears from a
0:02:03  b hears from c
0:03:00  ** move db b
0:03:00  db can't move to b, since b is drained
0:04:00  ** refill b
0:05:00  ** move db b
0:05:00  db is moving from a to b

SERVICE  AT 0:05:00   STOPPED FOR  DATA LOST
web      stayed on a  -            -
db       stayed on a  -            -

No service ran twice at once, or restarted by itself from a copy that was too old.
