# pi has photos' only copy, and the memory for photos or for game, but not both.
host nuc
  memory 8G
host mini
  memory 4G
host pi
  memory 4G
service photos
  on mini
  memory 4G
  max-age 1d
  copy pi 10m ago every 1h
service game
  on nuc
  memory 4G
  stateless
