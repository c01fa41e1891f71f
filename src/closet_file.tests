const example: [u8] = embed "../examples/home.closet"
const hosts = "host a\nmemory 4G\nhost b\nmemory 4G\n"

fn mistake_in(text: Str) -> Text {
  _ = parse(text) catch e { return "{e.line}: {e.message}" }
  "accepted"
}

fn mistake_in_service(lines: Str) -> Text { mistake_in("{hosts}service s\nmemory 3G\n{lines}") }

test "the example is read" {
  home = parse(example.utf8_lossy())
  expect home.hosts[1] == Host { name: "mini", memory: 12_288, devices: ["gpu"], clock_error: 900 }
  expect home.groups.size == 6 and home.groups[1].home == 2
  expect home.groups[0].name() == "home-assistant+zigbee2mqtt" and home.groups[0].memory() == 2560
  expect home.groups[0].services[0].storage
    == Storage { max_age: 900_000, copies: [DiskCopy { host: 2, age: 120_000, interval: 300_000 }] }
}

test "the settings are read" {
  settings = "heartbeat 1s\nlease 3s # short\nstop-time 5s\nclock-limit 2%\n"
  expect parse("{settings}{hosts}service s\non a\nmemory 1G\nstateless").timing
    == Timing { heartbeat: 1000, lease: 3000, stop_time: 5000, drift: 20_000 }
}

test "mistakes in the settings and hosts" {
  expect mistake_in("") == "1: the file lists no services"
  expect mistake_in("lease 5s") == "1: the lease has to last for at least three heartbeats"
  expect mistake_in("\nheartbeat 0s") == "2: expected a time from 1s to 365d, not 0s"
  expect mistake_in("clock-limit -1%") == "1: a limit can't be negative"
  expect mistake_in("host a") == "1: host a has no memory line"
  expect mistake_in("host a b") == "1: host takes one name"
  expect mistake_in("{hosts}host a") == "5: host a is listed twice"
  expect mistake_in("{hosts}memory 1G") == "5: memory is given twice"
  expect mistake_in("{hosts}lease 1m") == "5: expected memory SIZE, device NAME or clock RATE"
}

test "mistakes in a service" {
  (lines, expected) = each(
    ("stateless", "5: service s needs either on or with"),
    ("on c", "7: no host is named c"),
    ("with s", "7: no service above is named s"),
    ("on a", "5: service s needs either max-age or stateless"),
    ("on a\nstateless\ncopy b 1m ago", "5: service s is stateless, so it has no disk to copy"),
    (
      "on a\nstateless\nwait-for-disk 1m",
      "5: service s is stateless, so it has no disk to wait for",
    ),
    (
      "on a\nwait-for-disk 0s\nstateless",
      "5: service s is stateless, so it has no disk to wait for",
    ),
    ("on a\nmax-age 30d\nwait-for-disk 1d1s", "9: expected a time from 0s to 1d, not 1d1s"),
    ("on a\nmax-age 1h\nwait-for-disk -1s", "9: expected a time from 0s to 1d, not -1s"),
    ("on a\nwait-for-disk 1m\nwait-for-disk 2m", "9: wait-for-disk is given twice"),
    ("on a\nwait-for-disk 1d\nmax-age 1h", "accepted"),
    ("on a\nmax-age 1h\ncopy a 1m ago", "5: service s has a copy on its own host"),
    ("on a\nmax-age 1h\ncopy b 1m ago\ncopy b 2m ago", "10: that host already has a copy"),
    ("on a\nstateless\nneeds gpu", "5: service s needs gpu, which a doesn't have"),
    ("on a\nstateless\nservice s", "9: service s is listed twice"),
    (
      "on a\nstateless\nservice t\nwith s\nstateless\nmemory 2G",
      "9: service t doesn't fit in a's memory",
    ),
  )
  expect mistake_in_service(lines) == expected
}

test "a damaged file is read or refused" (position: u16, new_byte: u8?) {
  var damaged = copy example
  index = Int(position) % damaged.size
  if new_byte is some(byte) { damaged[index] = byte } else { damaged.truncate(index) }
  expect not mistake_in(damaged.utf8_lossy()).is_empty()
}
