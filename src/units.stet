// Lengths of time, amounts of memory and clock errors, as people write and read them.

pub const second = 1000
pub const minute = 60 * second
pub const hour = 60 * minute
pub const day = 24 * hour
pub const million = 1_000_000

// These ranges are only here to keep the arithmetic within 64 bits.
pub type Milliseconds = Int where 0 <= it <= 3650 * day
pub type Megabytes = Int where 0 <= it <= 1 << 40

// What a clock has counted. A node only reads the whole milliseconds.
pub type Nanoseconds = Int where it >= 0

// How much a clock gains, in parts per million. A slow clock's is negative.
pub type ClockError = Int where -500_000 <= it <= 500_000

const time_units: List<(Text, Int)> = [("d", day), ("h", hour), ("m", minute), ("s", second)]
const memory_units: List<(Text, Int)> = [("T", 1 << 20), ("G", 1 << 10), ("M", 1)]
const error_units: List<(Text, Int)> = [("%", 10_000), ("ppm", 1)]

// Reads whole numbers that each have a unit, largest unit first, and adds them up.
fn parse_amount(text: Str, units: [(Text, Int)]) -> Int? {
  if text.is_empty() { return none }
  var rest = text, total = 0
  for (unit, scale) in units {
    (digits, some(after)) = rest.cut_text(unit) else continue
    count = try Int.of(try digits.to_u64())
    total = try total.checked_add(try count.checked_mul(scale))
    rest = after
  }

  if rest.is_empty() { total } else { none }
}

// Reads a time such as "90s" or "1h30m".
pub fn parse_time(text: Str) -> Milliseconds? {
  Milliseconds.of(try parse_amount(text, time_units))
}

// Reads an amount such as "512M" or "8G".
pub fn parse_memory(text: Str) -> Megabytes? { Megabytes.of(try parse_amount(text, memory_units)) }

// Reads an error such as "200ppm", "+1%" or "-50ppm".
pub fn parse_clock_error(text: Str) -> ClockError? {
  if text.strip_prefix("-") is some(loss) {
    return ClockError.of(-(try parse_amount(loss, error_units)))
  }

  ClockError.of(try parse_amount(text.trim_prefix("+"), error_units))
}

// Rounds up to a second, so that a loss or an age is never understated.
pub fn time_text(milliseconds: Int) -> Text {
  require milliseconds >= 0

  var rest = milliseconds.round_up(second), text = ""
  for (unit, scale) in time_units {
    if rest >= scale { text.add("{rest / scale}{unit}") }
    rest %= scale
  }

  if text.is_empty() { "0s" } else { text }
}

pub fn memory_text(megabytes: Int) -> Text {
  if megabytes > 0 and megabytes % 1024 == 0 { "{megabytes / 1024}G" } else { "{megabytes}M" }
}
