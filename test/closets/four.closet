# Four hosts, so that a majority takes three. Both mini and nas can run photos, after a wait.
host nuc
  memory 16G
host mini
  memory 12G
host pi
  memory 4G
host nas
  memory 8G
service photos
  on nuc
  memory 6G
  max-age 1d
  wait-for-disk 10m
  copy mini 40m ago every 1h
  copy pi 40m ago every 1h
  copy nas 40m ago every 1h
