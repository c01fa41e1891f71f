# Two hosts, so that neither is a majority without the other.
host nuc
  memory 8G
host mini
  memory 8G
service dns
  on nuc
  memory 256M
  stateless
