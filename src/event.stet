// The things that can be made to happen in a simulation, written as in "10m crash nuc".
import ./closet { Closet, GroupId }
import ./lease { HostId }
import ./units { Milliseconds, time_text }

pub type Percent = Int where 0 <= it <= 100

pub type Action =
  | crash(HostId)
  | boot(HostId)
  | freeze(HostId)
  | thaw(HostId)
  | isolate(HostId)
  | cut(HostId, HostId)
  | block(from: HostId, to: HostId)
  | lose(Percent)
  | delay(Milliseconds)
  | stall_copies
  | heal
  | restore(GroupId, HostId, service: Text)  // It names one service, and covers its group.
  | move(GroupId, HostId, service: Text)     // So does this.
  | drain(HostId)
  | refill(HostId)

pub data Event { at: Milliseconds, action: Action }
pub data BadEvent { message: Text }

pub fn parse(closet: Closet, text: Str) -> Event {
  words = text.words().list()
  if words.size < 2 {
    fail BadEvent { message: "expected a time and an action, such as '10m crash nuc'" }
  }

  Event { at: parse_time(words[0]), action: parse_action(closet, words[1..]) }
}

fn parse_action(closet: Closet, words: [Str]) -> Action {
  match words {
    ["crash", host] => :crash(parse_host(closet, host))
    ["boot", host] => :boot(parse_host(closet, host))
    ["freeze", host] => :freeze(parse_host(closet, host))
    ["thaw", host] => :thaw(parse_host(closet, host))
    ["isolate", host] => :isolate(parse_host(closet, host))
    ["cut", one, other] => :cut(parse_host(closet, one), parse_other_end(closet, one, other))
    ["block", from, to] => :block(parse_host(closet, from), parse_other_end(closet, from, to))
    ["lose", share] =>
      :lose(parse_percent(share) else fail BadEvent { message: "expected 0% to 100%, not {share}" })
    ["delay", time] => :delay(parse_time(time))
    ["stall-copies"] => :stall_copies
    ["heal"] => :heal
    ["restore", service, host] =>
      :restore(parse_group(closet, service), parse_host(closet, host), service)
    ["move", service, host] =>
      :move(parse_group(closet, service), parse_host(closet, host), service)
    ["drain", host] => :drain(parse_host(closet, host))
    ["refill", host] => :refill(parse_host(closet, host))
    else => fail BadEvent {
      message: "expected crash, boot, freeze, thaw, isolate, drain or refill HOST, "
        + "cut or block HOST HOST, lose PERCENT, delay TIME, stall-copies, heal, "
        + "or restore or move SERVICE HOST",
    }
  }
}

fn parse_group(closet: Closet, service: Str) -> GroupId {
  closet.group_of(service) else fail BadEvent { message: "no service is named {service}" }
}

fn parse_host(closet: Closet, name: Str) -> HostId {
  closet.host_named(name) else fail BadEvent { message: "no host is named {name}" }
}

fn parse_other_end(closet: Closet, first: Str, name: Str) -> HostId {
  if name == first {
    fail BadEvent { message: "a link joins two different hosts" }
  }

  parse_host(closet, name)
}

fn parse_percent(word: Str) -> Percent? { Percent.of(try (try word.strip_suffix("%")).to_u64()) }

pub fn parse_time(word: Str) -> Milliseconds {
  units.parse_time(word)
    else fail BadEvent { message: "expected a time such as 90s or 1h30m, not {word}" }
}

// Writes the action as `parse` reads it.
pub fn Action.words(self, closet: Closet) -> Text {
  hosts = closet.hosts
  match self {
    :crash(host) => "crash {hosts[host].name}"
    :boot(host) => "boot {hosts[host].name}"
    :freeze(host) => "freeze {hosts[host].name}"
    :thaw(host) => "thaw {hosts[host].name}"
    :isolate(host) => "isolate {hosts[host].name}"
    :cut(one, other) => "cut {hosts[one].name} {hosts[other].name}"
    :block(from, to) => "block {hosts[from].name} {hosts[to].name}"
    :lose(percent) => "lose {percent}%"
    :delay(time) => "delay {time_text(time)}"
    :stall_copies => "stall-copies"
    :heal => "heal"
    :restore(_, host, service) => "restore {service} {hosts[host].name}"
    :move(_, host, service) => "move {service} {hosts[host].name}"
    :drain(host) => "drain {hosts[host].name}"
    :refill(host) => "refill {hosts[host].name}"
  }
}
