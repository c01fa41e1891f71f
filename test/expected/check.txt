If nuc fails
  home-assistant+zigbee2mqtt moves to pi
  photos moves to mini
  cameras stays down
    mini has no coral
    pi has no coral
  minecraft stays down
    mini has only 4G left, of 5G needed
    pi has no copy of minecraft
  memory in use afterward: mini 8G of 12G, pi 2816M of 4G

If mini fails
  documents stays down
    nuc could be left with a copy of documents that's 1d2m31s old (max-age 6h)
    pi has no copy of documents
  memory in use afterward: nuc 15872M of 16G, pi 256M of 4G

If pi fails
  dns moves to nuc
  memory in use afterward: nuc 16128M of 16G, mini 2G of 12G

Protected: home-assistant, zigbee2mqtt, dns, photos
Not protected: cameras, documents, minecraft
