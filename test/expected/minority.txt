0:10:00  ** cut nuc pi
0:10:00  ** cut nuc nas
0:10:00  ** cut mini nas
0:10:18  pi loses touch with nuc
0:10:18  mini loses touch with nas
0:10:18  nas loses touch with nuc
0:10:18  nas loses touch with mini
0:10:19  nuc loses touch with pi
0:10:19  nuc loses touch with nas
0:10:19  nuc has lost its majority, and is stopping photos
0:10:29  nuc has stopped photos
0:10:54  mini starts photos
           photos: from a copy that's 50m55s old, losing 50m30s of data

SERVICE  AT 0:13:00              STOPPED FOR  DATA LOST
photos   moved from nuc to mini  25s          50m30s

No service ran twice at once, or restarted by itself from a copy that was too old.
