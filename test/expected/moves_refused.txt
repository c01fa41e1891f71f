0:01:00  ** move photos nuc
0:01:00  photos can't move to nuc, since it's already there
0:02:00  ** move zigbee2mqtt mini
0:02:00  home-assistant+zigbee2mqtt can't move to mini, since mini has no zigbee
0:03:00  ** move photos pi
0:03:00  photos can't move to pi, since pi has no copy of photos
0:04:00  ** move documents nuc
0:04:00  documents can't move to nuc, since nuc has only 512M left, of 2G needed
0:05:00  ** move minecraft mini
0:05:00  minecraft is moving from nuc to mini
0:05:00  ** move photos mini
0:05:00  photos can't move to mini, since mini has only 5G left, of 6G needed
0:05:00  ** move minecraft nuc
0:05:00  minecraft can't move to nuc, since it's already moving

SERVICE         AT 0:05:00      STOPPED FOR  DATA LOST
home-assistant  stayed on nuc   -            -
zigbee2mqtt     stayed on nuc   -            -
dns             stayed on pi    -            -
photos          stayed on nuc   -            -
cameras         stayed on nuc   -            -
documents       stayed on mini  -            -
minecraft       stayed on nuc   -            -

Copies older than max-age
  nuc's copy of documents is 20h5m old (max-age 6h)

No service ran twice at once, or restarted by itself from a copy that was too old.
