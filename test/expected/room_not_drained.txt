0:10:00  ** crash nuc
0:10:00  photos goes down with nuc
0:10:18  pi loses touch with nuc
0:10:19  mini loses touch with nuc
0:12:00  ** drain pi
0:12:00  game stays on pi
           nuc is off
           mini has only 2G left, of 4G needed

SERVICE  AT 0:13:00    STOPPED FOR  DATA LOST
photos   DOWN          3m           0s, if nuc's disk survives
game     stayed on pi  -            -

photos is down
  nuc is off
  mini is waiting for the latest disk (wait-for-disk 10m)
  pi has no copy of photos

No service ran twice at once, or restarted by itself from a copy that was too old.
