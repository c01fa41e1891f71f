0:01:00  ** drain a
0:01:00  web is moving from a to c
0:01:00  big stays on a
           b has only 1G left, of 5G needed
           c has only 1G left, of 5G needed
0:01:00  db is moving from a to b

SERVICE  AT 0:01:00   STOPPED FOR  DATA LOST
web      stayed on a  -            -
big      stayed on a  -            -
db       stayed on a  -            -

Copies older than max-age
  b's copy of db is 2d1m old (max-age 1h)

No service ran twice at once, or restarted by itself from a copy that was too old.
