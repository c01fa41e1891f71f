# The smallest closet in which everything is protected.
host a
  memory 1G
host b
  memory 1G
host c
  memory 1G
service s
  on a
  memory 1G
  stateless
