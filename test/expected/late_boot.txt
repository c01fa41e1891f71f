0:10:00  ** crash nuc
0:10:00  photos goes down with nuc
0:10:00  dns goes down with nuc
0:10:18  pi loses touch with nuc
0:10:19  mini loses touch with nuc
0:10:35  mini starts dns
0:20:30  ** boot pi
0:20:32  pi hears from mini
0:21:07  mini starts photos
           photos: from a copy that's 1h1m8s old, losing 50m of data

SERVICE  AT 0:34:00              STOPPED FOR  DATA LOST
photos   moved from nuc to mini  11m8s        50m
dns      moved from nuc to mini  36s          -

No service ran twice at once, or restarted by itself from a copy that was too old.
