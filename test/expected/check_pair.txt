If nuc fails
  every service stops, since the machines that are left aren't a majority

If mini fails
  every service stops, since the machines that are left aren't a majority

Not protected: dns
