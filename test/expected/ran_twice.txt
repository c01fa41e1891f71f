0:10:00  ** isolate nuc
0:10:18  pi loses touch with nuc
0:10:19  mini loses touch with nuc
0:10:31  nuc loses touch with mini
0:10:31  nuc loses touch with pi
0:10:31  nuc has lost its majority, and is stopping photos
0:10:35  mini starts photos
           photos: from a copy that's 50m36s old, losing 50m36s of data
0:10:47  nuc has stopped photos

SERVICE  AT 0:13:00              STOPPED FOR  DATA LOST
photos   moved from nuc to mini  -            50m48s

RULE BROKEN: at 10m36s, photos started on mini while it was running on nuc
nuc's clock is beyond the stated clock-limit.
