0:10:00  ** crash nuc
0:10:00  home-assistant+zigbee2mqtt goes down with nuc
0:10:00  photos goes down with nuc
0:10:00  cameras goes down with nuc
0:10:00  minecraft goes down with nuc
0:10:18  pi loses touch with nuc
0:10:18  mini loses touch with nuc
0:10:36  pi starts home-assistant+zigbee2mqtt
           home-assistant: from a copy that's 2m36s old, losing 2m of data
           zigbee2mqtt: from a copy that's 20m37s old, losing 20m of data
0:10:36  mini starts photos
           photos: from a copy that's 50m37s old, losing 50m of data
0:11:00  ** refill nuc
0:11:00  nuc misses the order, since it's off
0:12:00  ** move photos nuc
0:12:00  photos can't move to nuc, since nuc is off
0:13:00  ** move minecraft mini
0:13:00  minecraft can't move to mini, since it isn't running
0:15:00  ** boot nuc
0:15:02  pi hears from nuc
0:15:02  mini hears from nuc
0:15:03  nuc hears from mini
0:15:03  nuc hears from pi
0:15:05  nuc starts cameras
0:15:05  nuc starts minecraft
           minecraft: from its latest disk, losing nothing
0:20:00  ** refill nuc
0:20:00  home-assistant+zigbee2mqtt is moving from pi to nuc
0:20:00  photos is moving from mini to nuc

SERVICE         AT 0:20:00              STOPPED FOR  DATA LOST
home-assistant  moved from nuc to pi    37s          2m
zigbee2mqtt     moved from nuc to pi    37s          20m
dns             stayed on pi            -            -
photos          moved from nuc to mini  37s          50m
cameras         restarted on nuc        5m6s         -
documents       stayed on mini          -            -
minecraft       restarted on nuc        5m6s         -

Copies older than max-age
  nuc's copy of documents is 20h20m old (max-age 6h)

No service ran twice at once, or restarted by itself from a copy that was too old.
