# Four hosts, so that broken links can leave nuc in touch with mini, and yet in a minority.
host nuc
  memory 8G
host mini
  memory 8G
host pi
  memory 1G
host nas
  memory 1G
service photos
  on nuc
  memory 4G
  max-age 1d
  copy mini 40m ago every 1h
