0:00:00  ** stall-copies
2:00:00  ** crash nuc
2:00:00  home-assistant+zigbee2mqtt goes down with nuc
2:00:00  photos goes down with nuc
2:00:00  cameras goes down with nuc
2:00:00  minecraft goes down with nuc
2:00:18  pi loses touch with nuc
2:00:18  mini loses touch with nuc
2:00:36  mini starts minecraft
           minecraft: from a copy that's 5h37s old, losing 5h of data
2:05:00  ** restore zigbee2mqtt pi
2:05:02  pi follows the owner's order, and starts home-assistant+zigbee2mqtt
           home-assistant: from a copy that's 2h7m3s old, losing 2h2m of data
           zigbee2mqtt: from a copy that's 2h15m3s old, losing 2h10m of data

SERVICE         AT 2:20:00              STOPPED FOR  DATA LOST
home-assistant  moved from nuc to pi    5m3s         2h2m
zigbee2mqtt     moved from nuc to pi    5m3s         2h10m
dns             stayed on pi            -            -
photos          DOWN                    20m          0s, if nuc's disk survives
cameras         DOWN                    20m          -
documents       stayed on mini          -            -
minecraft       moved from nuc to mini  37s          5h

photos is down
  nuc is off
  mini has a copy of photos that's up to 3h19s old (max-age 2h)
  pi has no copy of photos
cameras is down
  nuc is off
  mini has no coral
  pi has no coral

Copies older than max-age
  nuc's copy of home-assistant is 20m old (max-age 15m)
  nuc's copy of documents is 22h20m old (max-age 6h)

No service ran twice at once, or restarted by itself from a copy that was too old.
