0:10:00  ** crash nuc
0:10:00  photos goes down with nuc
0:10:18  pi loses touch with nuc
0:10:19  mini loses touch with nuc
0:12:00  ** move game mini
0:12:00  game can't move to mini, since mini has only 2G left, of 4G needed
0:20:35  mini starts photos
           photos: from a copy that's 1h36s old, losing 50m of data

SERVICE  AT 0:21:00              STOPPED FOR  DATA LOST
photos   moved from nuc to mini  10m36s       50m
game     stayed on pi            -            -

No service ran twice at once, or restarted by itself from a copy that was too old.
