0:10:00  ** crash nuc
0:10:00  photos+albums goes down with nuc
0:10:18  pi loses touch with nuc
0:10:19  mini loses touch with nuc
0:10:35  mini starts photos+albums
           photos: from a copy that's 5m34s old, losing 4m59s of data
           albums: from a copy that's 5m34s old, losing 4m59s of data
1:00:00  ** crash mini
1:00:00  photos+albums goes down with mini
1:00:18  pi loses touch with mini
1:05:00  ** boot nuc
1:05:02  pi hears from nuc
1:05:02  nuc hears from pi
1:05:24  nuc starts photos+albums
           photos: from a copy that's 55m25s old, losing 49m25s of data
           albums: from a copy that's 55m25s old, losing 49m25s of data

SERVICE  AT 1:08:00        STOPPED FOR  DATA LOST
photos   restarted on nuc  6m1s         49m25s
albums   restarted on nuc  6m1s         49m25s

No service ran twice at once, or restarted by itself from a copy that was too old.
