0:00:00  ** stall-copies
2:00:00  ** crash nuc
2:00:00  home-assistant+zigbee2mqtt goes down with nuc
2:00:00  photos goes down with nuc
2:00:00  cameras goes down with nuc
2:00:00  minecraft goes down with nuc
2:00:05  ** restore home-assistant pi
2:00:10  ** boot nuc
2:00:13  nuc hears from mini
2:00:13  nuc hears from pi
2:00:15  nuc starts home-assistant+zigbee2mqtt
           home-assistant: from its latest disk, losing nothing
           zigbee2mqtt: from its latest disk, losing nothing
2:00:15  nuc starts photos
           photos: from its latest disk, losing nothing
2:00:15  nuc starts cameras
2:00:15  nuc starts minecraft
           minecraft: from its latest disk, losing nothing
2:00:30  ** crash nuc
2:00:30  home-assistant+zigbee2mqtt goes down with nuc
2:00:30  photos goes down with nuc
2:00:30  cameras goes down with nuc
2:00:30  minecraft goes down with nuc
2:00:48  pi loses touch with nuc
2:00:48  mini loses touch with nuc
2:01:06  mini starts minecraft
           minecraft: from a copy that's 5h1m7s old, losing 5h15s of data

SERVICE         AT 2:04:00              STOPPED FOR  DATA LOST
home-assistant  DOWN                    3m46s        0s, if nuc's disk survives
zigbee2mqtt     DOWN                    3m46s        0s, if nuc's disk survives
dns             stayed on pi            -            -
photos          DOWN                    3m46s        0s, if nuc's disk survives
cameras         DOWN                    3m46s        -
documents       stayed on mini          -            -
minecraft       moved from nuc to mini  53s          5h15s

home-assistant+zigbee2mqtt is down
  nuc is off
  mini has no zigbee
  pi has a copy of home-assistant that's up to 2h6m8s old (max-age 15m)
photos is down
  nuc is off
  mini has a copy of photos that's up to 2h44m17s old (max-age 2h)
  pi has no copy of photos
cameras is down
  nuc is off
  mini has no coral
  pi has no coral

Copies older than max-age
  nuc's copy of documents is 22h4m old (max-age 6h)

No service ran twice at once, or restarted by itself from a copy that was too old.
