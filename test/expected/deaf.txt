0:10:00  ** block mini nuc
0:10:00  ** block pi nuc
0:10:18  pi loses touch with nuc
0:10:18  nuc loses touch with mini
0:10:18  nuc loses touch with pi
0:10:18  nuc has lost its majority, and is stopping photos
0:10:19  mini loses touch with nuc
0:10:28  nuc has stopped photos
0:10:53  mini starts photos
           photos: from a copy that's 50m54s old, losing 50m29s of data

SERVICE  AT 0:13:00              STOPPED FOR  DATA LOST
photos   moved from nuc to mini  25s          50m29s

No service ran twice at once, or restarted by itself from a copy that was too old.
