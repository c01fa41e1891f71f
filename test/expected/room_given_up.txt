0:10:00  ** crash nuc
0:10:00  photos goes down with nuc
0:10:18  pi loses touch with nuc
0:10:19  mini loses touch with nuc
0:12:00  ** boot nuc
0:12:02  pi hears from nuc
0:12:02  nuc hears from mini
0:12:02  nuc hears from pi
0:12:03  mini hears from nuc
0:12:04  nuc starts photos
           photos: from its latest disk, losing nothing
0:14:00  ** move game mini
0:14:00  game is moving from pi to mini
0:14:22  pi is stopping game, to move it
0:14:32  pi has stopped game
0:14:39  mini starts game

SERVICE  AT 0:15:00             STOPPED FOR  DATA LOST
photos   restarted on nuc       2m5s         -
game     moved from pi to mini  8s           -

No service ran twice at once, or restarted by itself from a copy that was too old.
