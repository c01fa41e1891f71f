# When a is drained, only some of its services fit elsewhere.
host a
  memory 12G
host b
  memory 4G
host c
  memory 3G
service web
  on a
  memory 2G
  stateless
service big
  on a
  memory 5G
  stateless
service db
  on a
  memory 3G
  max-age 1h
  copy b 2d ago
