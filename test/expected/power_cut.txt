0:10:00  ** crash nuc
0:10:00  photos goes down with nuc
0:10:00  dns goes down with nuc
0:10:00  ** crash mini
0:10:00  ** crash pi
1:00:00  ** boot pi
1:00:00  ** boot mini
1:00:02  pi hears from mini
1:00:03  mini hears from pi
1:00:37  mini starts dns
1:05:00  ** boot nuc
1:05:02  pi hears from nuc
1:05:02  nuc hears from mini
1:05:02  nuc hears from pi
1:05:03  mini hears from nuc
1:05:04  nuc starts photos
           photos: from its latest disk, losing nothing

SERVICE  AT 1:18:00              STOPPED FOR  DATA LOST
photos   restarted on nuc        55m5s        -
dns      moved from nuc to mini  50m38s       -

No service ran twice at once, or restarted by itself from a copy that was too old.
