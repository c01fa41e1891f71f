0:01:00  ** drain b
0:05:00  ** crash a
0:05:00  web goes down with a
0:05:00  db goes down with a
0:05:18  c loses touch with a
0:05:19  b loses touch with a
0:05:35  b starts db
           db: from a copy that's 6m36s old, losing 6m of data
0:05:36  c starts web

SERVICE  AT 0:08:00         STOPPED FOR  DATA LOST
web      moved from a to c  37s          -
db       moved from a to b  36s          6m

No service ran twice at once, or restarted by itself from a copy that was too old.
