// Reads the file that describes a closet. README.md has the format.
import ./closet { Closet, DiskCopy, Group, Host, Service, Storage }
import ./lease { HostId }
import ./timing { Drift, Period, Timing, Wait }
import ./units { Megabytes, Milliseconds }

pub data Mistake { line: Int, message: Text }

data Line { number: Int, keyword: Str, values: List<Str> }

// A `host` or `service` line, with the lines below it.
data Section { heading: Line, name: Text, lines: List<Line> }

pub fn parse(text: Str) -> Closet {
  (settings, sections) = split_sections(text)
  var closet = Closet { timing: parse_timing(settings), hosts: [], groups: [] }
  for section in sections {
    if section.heading.keyword != "host" { continue }
    if closet.host_named(section.name) is not none { fail section.mistake("is listed twice") }
    closet.hosts.push(parse_host(section))
  }

  for section in sections {
    if section.heading.keyword == "service" { add_service(edit closet, section) }
  }

  if closet.groups.is_empty() {
    fail Mistake { line: 1, message: "the file lists no services" }
  }

  closet
}

// Returns the lines above the first section, and the sections.
fn split_sections(text: Str) -> (List<Line>, List<Section>) {
  var settings = List<Line>(), sections = List<Section>()
  for index, source in text.lines() {
    var values = source.cut('#').0.words().list()
    if values.is_empty() { continue }
    keyword = values.remove(0)
    line = Line { number: index + 1, keyword, values }
    if keyword is "host" | "service" {
      [name] = line.values else fail line.mistake("{keyword} takes one name")
      sections.push(Section { heading: line, name: line.name(name), lines: [] })
    } else if edit sections.last() is some(section) {
      add_line(edit section.lines, line)
    } else {
      add_line(edit settings, line)
    }
  }

  (settings, sections)
}

fn add_line(edit lines: List<Line>, take line: Line) {
  may_repeat = line.keyword is "device" | "needs" | "copy"
  if not may_repeat and lines.any(other => other.keyword == line.keyword) {
    fail line.mistake("{line.keyword} is given twice")
  }

  lines.push(line)
}

fn parse_timing(lines: [Line]) -> Timing {
  var timing = Timing {}
  for line in lines {
    match (line.keyword, line.values[..]) {
      ("heartbeat", [time]) => timing.heartbeat = line.period(time)
      ("lease", [time]) => timing.lease = line.period(time)
      ("stop-time", [time]) => timing.stop_time = line.period(time)
      ("clock-limit", [limit]) => {
        timing.drift =
          Drift.of(line.clock_error(limit)) else fail line.mistake("a limit can't be negative")
      }
      else => fail line.mistake(
        "expected clock-limit RATE, heartbeat TIME, lease TIME, stop-time TIME, host NAME or service NAME"
      )
    }
  }

  // With less, a healthy node could lose its votes between two heartbeats.
  if timing.lease < 3 * timing.heartbeat {
    fail lines[lines.size - 1].mistake("the lease has to last for at least three heartbeats")
  }

  timing
}

fn parse_host(section: Section) -> Host {
  section.expect_line("memory")
  var host = Host { name: section.name, memory: 0, devices: [], clock_error: 0 }
  for line in section.lines {
    match (line.keyword, line.values[..]) {
      ("memory", [size]) => host.memory = line.memory(size)
      ("device", [name]) => host.devices.push(line.name(name))
      ("clock", [rate]) => host.clock_error = line.clock_error(rate)
      else => fail line.mistake("expected memory SIZE, device NAME or clock RATE")
    }
  }

  host
}

fn add_service(edit closet: Closet, section: Section) {
  if closet.group_of(section.name) is not none { fail section.mistake("is listed twice") }
  section.expect_line("memory")
  if section.has("on") == section.has("with") { fail section.mistake("needs either on or with") }

  var service = Service { name: section.name, memory: 0, devices: [], storage: none }
  var group = closet.groups.size, copies = List<DiskCopy>(), wait: Wait = 0
  for line in section.lines {
    match (line.keyword, line.values[..]) {
      ("on", [host]) => closet.groups.push(Group { home: line.host(closet, host), services: [] })
      ("with", [other]) => {
        group = closet.group_of(other) else fail line.mistake("no service above is named {other}")
      }
      ("memory", [size]) => service.memory = line.memory(size)
      ("needs", [device]) => service.devices.push(line.name(device))
      ("stateless", []) => {}
      ("max-age", [time]) => service.storage = Storage { max_age: line.time(time), copies: [] }
      ("wait-for-disk", [time]) => wait = line.wait(time)
      ("copy", _) => copies.push(parse_copy(closet, line, copies))
      else => fail line.mistake(
        "expected on HOST, with SERVICE, memory SIZE, needs DEVICE, stateless, max-age TIME, "
          + "wait-for-disk TIME or copy"
      )
    }
  }

  // There's no default, since forgetting max-age would let a service restart with no data.
  if section.has("max-age") == section.has("stateless") {
    fail section.mistake("needs either max-age or stateless")
  }

  home = closet.groups[group].home
  if copies.any(kept => kept.host == home) { fail section.mistake("has a copy on its own host") }
  if edit service.storage is some(storage) {
    storage.copies = copies
    storage.wait = wait
  } else if not copies.is_empty() {
    fail section.mistake("is stateless, so it has no disk to copy")
  } else if section.has("wait-for-disk") {
    fail section.mistake("is stateless, so it has no disk to wait for")
  }

  check_home(closet, section, service, home)
  closet.groups[group].services.push(service)
}

fn parse_copy(closet: Closet, line: Line, others: [DiskCopy]) -> DiskCopy {
  kept = match line.values {
    [host, age, "ago"] => DiskCopy {
      host: line.host(closet, host),
      age: line.time(age),
      interval: none,
    }
    [host, age, "ago", "every", interval] => DiskCopy {
      host: line.host(closet, host),
      age: line.time(age),
      interval: line.period(interval),
    }
    else => fail line.mistake("expected copy HOST TIME ago, or copy HOST TIME ago every TIME")
  }

  if others.any(other => other.host == kept.host) {
    fail line.mistake("that host already has a copy")
  }

  kept
}

// The service has to fit where it starts, beside the ones above it.
fn check_home(closet: Closet, section: Section, service: Service, home: HostId) {
  host = closet.hosts[home]
  if service.devices.first_where(device => not host.devices.has(device)) is some(device) {
    fail section.mistake("needs {device}, which {host.name} doesn't have")
  }

  used = closet.groups.sum(group => if group.home == home { group.memory() } else { 0 })
  if used + service.memory > host.memory {
    fail section.mistake("doesn't fit in {host.name}'s memory")
  }
}

fn Section.has(self, keyword: Str) -> Bool { @lines.any(line => line.keyword == keyword) }

fn Section.expect_line(self, keyword: Str) {
  if not @has(keyword) { fail @mistake("has no {keyword} line") }
}

fn Section.mistake(self, problem: Str) -> Mistake {
  @heading.mistake("{@heading.keyword} {@name} {problem}")
}

fn Line.mistake(self, message: Str) -> Mistake { Mistake { line: @number, message } }

// Names are kept plain, so that they can go in an event on a command line.
fn Line.name(self, word: Str) -> Text {
  if not word.bytes.all(byte => byte.is_letter() or byte.is_digit() or byte is '-' | '_' | '.') {
    fail @mistake("a name can only have ASCII letters, digits, '-', '_' and '.'")
  }

  word
}

fn Line.host(self, closet: Closet, word: Str) -> HostId {
  closet.host_named(word) else fail @mistake("no host is named {word}")
}

fn Line.time(self, word: Str) -> Milliseconds {
  units.parse_time(word)
    else fail @mistake("expected a time such as 90s or 1h30m, up to 3650d, not {word}")
}

fn Line.period(self, word: Str) -> Period {
  Period.of(@time(word)) else fail @mistake("expected a time from 1s to 365d, not {word}")
}

fn Line.wait(self, word: Str) -> Wait {
  if units.parse_time(word) is some(time) and Wait.of(time) is some(wait) { return wait }
  fail @mistake("expected a time from 0s to 1d, not {word}")
}

fn Line.memory(self, word: Str) -> Megabytes {
  units.parse_memory(word) else fail @mistake("expected a size such as 512M or 8G, not {word}")
}

fn Line.clock_error(self, word: Str) -> units.ClockError {
  units.parse_clock_error(word)
    else fail @mistake("expected a rate such as 200ppm or 1%, up to 50%, not {word}")
}
