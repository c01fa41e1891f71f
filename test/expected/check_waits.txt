If nuc fails
  photos+albums+thumbnails moves to mini, after waiting 10m for its disk
  memory in use afterward: mini 7680M of 12G, pi 1G of 4G

If mini fails
  documents moves to nuc, after waiting 1d for its disk
  memory in use afterward: nuc 7680M of 16G, pi 1G of 4G

If pi fails
  notes moves to nuc
  memory in use afterward: nuc 6656M of 16G, mini 2G of 12G

Protected: photos, albums, thumbnails, documents, notes
