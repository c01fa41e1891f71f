0:10:00  ** crash nuc
0:10:00  photos goes down with nuc
0:10:00  dns goes down with nuc
0:10:18  pi loses touch with nuc
0:10:19  mini loses touch with nuc
0:10:35  mini starts dns
0:19:00  ** boot nuc
0:19:02  pi hears from nuc
0:19:02  nuc hears from mini
0:19:02  nuc hears from pi
0:19:03  mini hears from nuc
0:19:04  nuc starts photos
           photos: from its latest disk, losing nothing

SERVICE  AT 0:32:00              STOPPED FOR  DATA LOST
photos   restarted on nuc        9m5s         -
dns      moved from nuc to mini  36s          -

No service ran twice at once, or restarted by itself from a copy that was too old.
