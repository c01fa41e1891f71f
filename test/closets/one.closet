# One service with one copy, and no wait.
host nuc
  memory 8G
host mini
  memory 8G
host pi
  memory 4G
service photos
  on nuc
  memory 4G
  max-age 1d
  copy mini 40m ago every 1h
