0:10:00  ** drain nuc
0:10:00  home-assistant+zigbee2mqtt is moving from nuc to pi
0:10:00  photos is moving from nuc to mini
0:10:00  cameras stays on nuc
           mini has no coral
           pi has no coral
0:10:00  minecraft stays on nuc
           mini has only 4G left, of 5G needed
           pi has no copy of minecraft
0:10:00  ** move dns nuc
0:10:00  dns can't move to nuc, since nuc is drained

SERVICE         AT 0:10:00      STOPPED FOR  DATA LOST
home-assistant  stayed on nuc   -            -
zigbee2mqtt     stayed on nuc   -            -
dns             stayed on pi    -            -
photos          stayed on nuc   -            -
cameras         stayed on nuc   -            -
documents       stayed on mini  -            -
minecraft       stayed on nuc   -            -

Copies older than max-age
  nuc's copy of documents is 20h10m old (max-age 6h)

No service ran twice at once, or restarted by itself from a copy that was too old.
