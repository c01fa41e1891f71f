expect parse_time("1h30m") == 5_400_000 and parse_time("0s") == 0
expect parse_memory("8G") == 8192 and parse_memory("1G512M") == 1536
expect parse_clock_error("-2%") == -20_000 and parse_clock_error("+50ppm") == 50
expect parse_clock_error("51%") is none and parse_memory("8") is none
expect time_text(0) == "0s" and time_text(59_001) == "1m" and time_text(day + second) == "1d1s"
expect memory_text(2048) == "2G" and memory_text(1536) == "1536M"

test "a malformed or huge time is refused" {
  text = each("", "5", "m", "-5m", "1.5h", "5s1m", "5ms", "3651d", "9999999999999999999d")
  expect parse_time(text) is none
}

test "what's printed reads back" (time: Milliseconds, memory: Megabytes) {
  expect parse_time(time_text(time)) == time.round_up(second)
  expect parse_memory(memory_text(memory)) == memory
}
