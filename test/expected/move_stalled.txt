0:00:00  ** stall-copies
0:01:00  ** move photos mini
0:01:00  photos is moving from nuc to mini

SERVICE         AT 0:02:30      STOPPED FOR  DATA LOST
home-assistant  stayed on nuc   -            -
zigbee2mqtt     stayed on nuc   -            -
dns             stayed on pi    -            -
photos          stayed on nuc   -            -
cameras         stayed on nuc   -            -
documents       stayed on mini  -            -
minecraft       stayed on nuc   -            -

Copies older than max-age
  nuc's copy of documents is 20h2m30s old (max-age 6h)

No service ran twice at once, or restarted by itself from a copy that was too old.
