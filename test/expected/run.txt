0:10:00  ** isolate nuc
0:10:18  pi loses touch with nuc
0:10:18  mini loses touch with nuc
0:10:19  nuc loses touch with mini
0:10:19  nuc loses touch with pi
0:10:19  nuc has lost its majority, and is stopping home-assistant+zigbee2mqtt
0:10:19  nuc has lost its majority, and is stopping photos
0:10:19  nuc has lost its majority, and is stopping cameras
0:10:19  nuc has lost its majority, and is stopping minecraft
0:10:29  nuc has stopped home-assistant+zigbee2mqtt
0:10:29  nuc has stopped photos
0:10:29  nuc has stopped cameras
0:10:29  nuc has stopped minecraft
0:10:36  pi starts home-assistant+zigbee2mqtt
           home-assistant: from a copy that's 2m36s old, losing 2m29s of data
           zigbee2mqtt: from a copy that's 20m37s old, losing 20m30s of data
0:10:36  mini starts photos
           photos: from a copy that's 50m37s old, losing 50m30s of data

SERVICE         AT 0:13:00              STOPPED FOR  DATA LOST
home-assistant  moved from nuc to pi    8s           2m29s
zigbee2mqtt     moved from nuc to pi    8s           20m30s
dns             stayed on pi            -            -
photos          moved from nuc to mini  8s           50m30s
cameras         DOWN                    2m31s        -
documents       stayed on mini          -            -
minecraft       DOWN                    2m31s        0s, if nuc's disk survives

cameras is down
  nuc can't reach a majority
  mini has no coral
  pi has no coral
minecraft is down
  nuc can't reach a majority
  mini has only 4G left, of 5G needed
  pi has no copy of minecraft

Copies older than max-age
  nuc's copy of documents is 20h13m old (max-age 6h)

No service ran twice at once, or restarted by itself from a copy that was too old.
