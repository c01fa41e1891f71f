# One service with a disk, and a clock that tests can set.
host a
  memory 4G
host b
  memory 4G
host c
  memory 4G
  clock 0ppm
service s
  on a
  memory 1G
  max-age 15m
  copy b 1m ago every 5m
