# A mistake on line 3.
host a
  memory lots
