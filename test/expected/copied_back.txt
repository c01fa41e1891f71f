0:10:00  ** crash nuc
0:10:00  photos goes down with nuc
0:10:00  dns goes down with nuc
0:10:18  pi loses touch with nuc
0:10:19  mini loses touch with nuc
0:10:35  mini starts photos
           photos: from a copy that's 50m36s old, losing 50m of data
0:10:35  mini starts dns
11:00:00  ** boot nuc
11:00:02  pi hears from nuc
11:00:02  nuc hears from mini
11:00:02  nuc hears from pi
11:00:03  mini hears from nuc
11:30:00  ** crash mini
11:30:00  photos goes down with mini
11:30:00  dns goes down with mini
11:30:18  pi loses touch with mini
11:30:18  nuc loses touch with mini
11:30:36  nuc starts photos
            photos: from a copy that's 30m36s old, losing 30m of data
11:30:36  nuc starts dns

SERVICE  AT 11:32:00       STOPPED FOR  DATA LOST
photos   restarted on nuc  1m13s        1h20m
dns      restarted on nuc  1m13s        -

No service ran twice at once, or restarted by itself from a copy that was too old.
