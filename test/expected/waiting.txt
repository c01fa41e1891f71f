0:10:00  ** crash nuc
0:10:00  photos goes down with nuc
0:10:00  dns goes down with nuc
0:10:18  pi loses touch with nuc
0:10:19  mini loses touch with nuc
0:10:35  mini starts dns

SERVICE  AT 0:19:59              STOPPED FOR  DATA LOST
photos   DOWN                    9m59s        0s, if nuc's disk survives
dns      moved from nuc to mini  36s          -

photos is down
  nuc is off
  mini is waiting for the latest disk (wait-for-disk 10m)
  pi has no copy of photos

No service ran twice at once, or restarted by itself from a copy that was too old.
