# web can run anywhere, but only b has a copy of db. That shows what a drained b still takes over.
host a
  memory 4G
host b
  memory 4G
host c
  memory 4G
service web
  on a
  memory 1G
  stateless
service db
  on a
  memory 1G
  max-age 1h
  copy b 1m ago every 30m
