0:05:00  ** crash nas
0:05:18  pi loses touch with nas
0:05:18  mini loses touch with nas
0:05:19  nuc loses touch with nas
0:10:00  ** isolate mini
0:10:18  pi loses touch with mini
0:10:18  mini loses touch with nuc
0:10:18  mini loses touch with pi
0:10:19  nuc loses touch with mini
0:10:19  nuc has lost its majority, and is stopping photos
0:10:29  nuc has stopped photos
0:11:00  ** isolate pi
0:11:18  pi loses touch with nuc
0:11:19  nuc loses touch with pi
0:21:00  ** heal
0:21:02  pi hears from nuc
0:21:02  pi hears from mini
0:21:02  mini hears from nuc
0:21:02  mini hears from pi
0:21:03  nuc hears from mini
0:21:03  nuc hears from pi
0:21:05  nuc starts photos
           photos: from its latest disk, losing nothing

SERVICE  AT 0:23:00        STOPPED FOR  DATA LOST
photos   restarted on nuc  10m36s       -

No service ran twice at once, or restarted by itself from a copy that was too old.
