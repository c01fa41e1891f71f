0:10:00  ** move photos mini
0:10:00  photos is moving from nuc to mini
0:10:22  nuc is stopping photos, to move it
0:10:32  nuc has stopped photos
0:10:39  mini starts photos
           photos: from a last copy, losing nothing

SERVICE  AT 0:11:00              STOPPED FOR  DATA LOST
photos   moved from nuc to mini  7s           -
dns      stayed on nuc           -            -

No service ran twice at once, or restarted by itself from a copy that was too old.
