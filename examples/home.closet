# Three small computers in a closet. Services are listed with the most important first.
clock-limit 1000ppm

host nuc
  memory 16G
  device zigbee
  device coral
  clock -400ppm

host mini
  memory 12G
  device gpu
  clock +900ppm

host pi
  memory 4G
  device zigbee

service home-assistant
  on nuc
  memory 2G
  max-age 15m
  copy pi 2m ago every 5m

service zigbee2mqtt
  with home-assistant
  memory 512M
  needs zigbee
  max-age 1h
  copy pi 10m ago every 30m

service dns
  on pi
  memory 256M
  stateless

service photos
  on nuc
  memory 6G
  max-age 2h
  copy mini 40m ago every 1h

service cameras
  on nuc
  memory 2G
  needs coral
  stateless

service documents
  on mini
  memory 2G
  max-age 6h
  copy nuc 20h ago every 1d

service minecraft
  on nuc
  memory 5G
  max-age 1d
  copy mini 3h ago every 6h
