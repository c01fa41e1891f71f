0:05:00  ** isolate mini
0:05:18  pi loses touch with mini
0:05:18  nuc loses touch with mini
0:05:19  mini loses touch with nuc
0:05:19  mini loses touch with pi
0:10:00  ** crash pi
0:10:18  nuc loses touch with pi
0:10:18  nuc has lost its majority, and is stopping photos
0:10:18  nuc has lost its majority, and is stopping dns
0:10:28  nuc has stopped photos
0:10:28  nuc has stopped dns
0:10:30  ** boot pi
0:10:32  pi hears from nuc
0:10:32  nuc hears from pi
0:10:34  nuc starts photos
           photos: from its latest disk, losing nothing
0:10:34  nuc starts dns
0:10:35  ** crash pi
0:10:54  nuc loses touch with pi
0:10:54  nuc has lost its majority, and is stopping photos
0:10:54  nuc has lost its majority, and is stopping dns
0:11:04  nuc has stopped photos
0:11:04  nuc has stopped dns
0:21:30  ** heal
0:21:32  nuc hears from mini
0:21:33  mini hears from nuc
0:21:36  nuc starts photos
           photos: from its latest disk, losing nothing
0:21:36  nuc starts dns

SERVICE  AT 0:23:00        STOPPED FOR  DATA LOST
photos   restarted on nuc  10m38s       -
dns      restarted on nuc  10m38s       -

No service ran twice at once, or restarted by itself from a copy that was too old.
