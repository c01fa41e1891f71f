# Two hosts, so that neither is a majority without the other.
host a
  memory 1G
host b
  memory 1G
service s
  on a
  memory 1G
  stateless
