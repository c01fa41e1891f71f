0:01:00  ** cut nuc pi
0:01:18  pi loses touch with nuc
0:01:18  nuc loses touch with pi

SERVICE         AT 1:00:00      STOPPED FOR  DATA LOST
home-assistant  stayed on nuc   -            -
zigbee2mqtt     stayed on nuc   -            -
dns             stayed on pi    -            -
photos          stayed on nuc   -            -
cameras         stayed on nuc   -            -
documents       stayed on mini  -            -
minecraft       stayed on nuc   -            -

Copies older than max-age
  pi's copy of home-assistant is 1h2m old (max-age 15m)
  pi's copy of zigbee2mqtt is 1h10m old (max-age 1h)
  nuc's copy of documents is 21h old (max-age 6h)

No service ran twice at once, or restarted by itself from a copy that was too old.
