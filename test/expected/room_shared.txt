0:10:00  ** crash nuc
0:10:00  photos goes down with nuc
0:10:18  pi loses touch with nuc
0:10:19  mini loses touch with nuc
0:12:00  ** move game mini
0:12:00  game is moving from pi to mini
0:12:22  pi is stopping game, to move it
0:12:32  pi has stopped game
0:12:39  mini starts game
0:20:35  mini starts photos
           photos: from a copy that's 1h36s old, losing 50m of data

SERVICE  AT 0:21:00              STOPPED FOR  DATA LOST
photos   moved from nuc to mini  10m36s       50m
game     moved from pi to mini   8s           -

No service ran twice at once, or restarted by itself from a copy that was too old.
