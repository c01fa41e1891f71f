# A group with two disks. pi's copy of one is refreshed often, and its copy of the other seldom.
host nuc
  memory 8G
host mini
  memory 8G
host pi
  memory 8G
service photos
  on nuc
  memory 2G
  max-age 1d
  copy mini 0s ago every 5m
  copy pi 0s ago every 10m
service albums
  with photos
  memory 1G
  max-age 1d
  copy mini 0s ago every 5m
  copy pi 0s ago every 12h
