# mini has the memory for photos or for game, but not both, and photos waits for its disk.
host nuc
  memory 8G
host mini
  memory 8G
host pi
  memory 4G
service photos
  on nuc
  memory 6G
  max-age 1d
  wait-for-disk 10m
  copy mini 40m ago every 1h
service game
  on pi
  memory 4G
  stateless
