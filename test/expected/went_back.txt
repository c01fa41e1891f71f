0:10:00  ** crash nuc
0:10:00  game goes down with nuc
0:10:18  pi loses touch with nuc
0:10:19  mini loses touch with nuc
0:10:36  pi starts game
1:00:00  ** crash mini
1:00:00  photos goes down with mini
1:00:18  pi loses touch with mini
1:00:18  pi has lost its majority, and is stopping game
1:00:28  pi has stopped game
1:05:00  ** boot nuc
1:05:02  pi hears from nuc
1:05:02  nuc hears from pi
1:05:36  pi starts game
1:10:00  ** refill nuc
1:10:00  game is moving from pi to nuc
1:10:22  pi is stopping game, to move it
1:10:32  pi has stopped game
1:10:38  nuc starts game
1:10:44  pi starts photos
           photos: from a copy that's 20m44s old, losing 10m of data

SERVICE  AT 1:13:00             STOPPED FOR  DATA LOST
photos   moved from mini to pi  10m45s       10m
game     restarted on nuc       5m51s        -

No service ran twice at once, or restarted by itself from a copy that was too old.
