# a's clock is far beyond the limit, so s can come to run twice.
host a
  clock -40%
  memory 1G
host b
  memory 1G
host c
  memory 1G
service s
  on a
  memory 1G
  stateless
