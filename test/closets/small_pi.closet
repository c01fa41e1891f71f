# Like late.closet, but pi has a copy of photos too, without the memory to run it. So nuc has no
# reason to hold back when pi is silent.
host nuc
  memory 16G

host mini
  memory 12G

host pi
  memory 4G

service photos
  on nuc
  memory 6G
  max-age 1d
  wait-for-disk 10m
  copy mini 40m ago every 1h
  copy pi 40m ago every 1h

service dns
  on nuc
  memory 256M
  stateless
