# Both mini and pi can run photos, with no wait. pi's copy is refreshed less often, so by schedule it
# ranks after both mini's and nuc's.
host nuc
  memory 16G

host mini
  memory 12G

host pi
  memory 8G

service photos
  on nuc
  memory 6G
  max-age 1d
  copy mini 40m ago every 1h
  copy pi 40m ago every 2h

service dns
  on nuc
  memory 256M
  stateless
