# photos waits ten minutes for nuc's disk, before it restarts from mini's copy. dns doesn't wait.
host nuc
  memory 16G

host mini
  memory 12G

host pi
  memory 4G

service photos
  on nuc
  memory 6G
  max-age 1d
  wait-for-disk 10m
  copy mini 40m ago every 1h

service dns
  on nuc
  memory 256M
  stateless
