0:10:00  ** crash nuc
0:10:00  photos goes down with nuc
0:10:00  dns goes down with nuc
0:10:18  pi loses touch with nuc
0:10:19  mini loses touch with nuc
0:10:35  mini starts dns
0:12:00  ** restore photos mini
0:12:03  mini follows the owner's order, and starts photos
           photos: from a copy that's 52m4s old, losing 50m of data

SERVICE  AT 0:13:00              STOPPED FOR  DATA LOST
photos   moved from nuc to mini  2m4s         50m
dns      moved from nuc to mini  36s          -

No service ran twice at once, or restarted by itself from a copy that was too old.
