0:00:00  ** stall-copies

SERVICE         AT 0:13:00      STOPPED FOR  DATA LOST
home-assistant  stayed on nuc   -            -
zigbee2mqtt     stayed on nuc   -            -
dns             stayed on pi    -            -
photos          stayed on nuc   -            -
cameras         stayed on nuc   -            -
documents       stayed on mini  -            -
minecraft       stayed on nuc   -            -

Copies older than max-age
  nuc's copy of documents is 20h13m old (max-age 6h)

No service ran twice at once, or restarted by itself from a copy that was too old.
