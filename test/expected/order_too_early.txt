0:00:00  ** stall-copies
2:00:00  ** restore home-assistant pi
2:00:00  pi refuses the order, since home-assistant+zigbee2mqtt is running on nuc
2:00:10  ** crash nuc
2:00:10  home-assistant+zigbee2mqtt goes down with nuc
2:00:10  photos goes down with nuc
2:00:10  cameras goes down with nuc
2:00:10  minecraft goes down with nuc
2:00:28  pi loses touch with nuc
2:00:28  mini loses touch with nuc
2:00:46  mini starts minecraft
           minecraft: from a copy that's 5h47s old, losing 5h10s of data

SERVICE         AT 2:03:00              STOPPED FOR  DATA LOST
home-assistant  DOWN                    2m50s        0s, if nuc's disk survives
zigbee2mqtt     DOWN                    2m50s        0s, if nuc's disk survives
dns             stayed on pi            -            -
photos          DOWN                    2m50s        0s, if nuc's disk survives
cameras         DOWN                    2m50s        -
documents       stayed on mini          -            -
minecraft       moved from nuc to mini  37s          5h10s

home-assistant+zigbee2mqtt is down
  nuc is off
  mini has no zigbee
  pi has a copy of home-assistant that's up to 2h5m8s old (max-age 15m)
photos is down
  nuc is off
  mini has a copy of photos that's up to 2h43m17s old (max-age 2h)
  pi has no copy of photos
cameras is down
  nuc is off
  mini has no coral
  pi has no coral

Copies older than max-age
  nuc's copy of documents is 22h3m old (max-age 6h)

No service ran twice at once, or restarted by itself from a copy that was too old.
