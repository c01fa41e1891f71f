# Waits of every length, and a group whose services have different ones.
host nuc
  memory 16G

host mini
  memory 12G

host pi
  memory 4G

service photos
  on nuc
  memory 4G
  max-age 1d
  wait-for-disk 90s
  copy mini 40m ago every 1h

service albums
  with photos
  memory 1G
  max-age 1d
  wait-for-disk 10m
  copy mini 5m ago every 1h

service thumbnails
  with photos
  memory 512M
  stateless

service documents
  on mini
  memory 2G
  max-age 30d
  wait-for-disk 1d
  copy nuc 1h ago every 6h

service notes
  on pi
  memory 1G
  max-age 1h
  wait-for-disk 0s
  copy nuc 1m ago every 5m
