0:10:00  ** crash nuc
0:10:00  photos goes down with nuc
0:10:00  dns goes down with nuc
0:10:18  pi loses touch with nuc
0:10:19  mini loses touch with nuc
0:10:30  ** boot nuc
0:10:32  pi hears from nuc
0:10:32  nuc hears from mini
0:10:32  nuc hears from pi
0:10:33  ** crash nuc
0:10:33  mini hears from nuc
0:10:51  mini loses touch with nuc
0:10:52  pi loses touch with nuc
0:11:00  ** boot nuc
0:11:02  pi hears from nuc
0:11:02  nuc hears from mini
0:11:02  nuc hears from pi
0:11:03  ** crash nuc
0:11:03  mini hears from nuc
0:11:09  mini starts photos
           photos: from a copy that's 51m10s old, losing 50m of data
0:11:09  mini starts dns
0:11:21  mini loses touch with nuc
0:11:22  pi loses touch with nuc
0:11:30  ** boot nuc
0:11:32  pi hears from nuc
0:11:32  nuc hears from mini
0:11:32  nuc hears from pi
0:11:33  mini hears from nuc

SERVICE  AT 0:13:00              STOPPED FOR  DATA LOST
photos   moved from nuc to mini  1m10s        50m
dns      moved from nuc to mini  1m10s        -

No service ran twice at once, or restarted by itself from a copy that was too old.
