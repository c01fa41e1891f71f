// A machine's simulated clock, which has its own starting point and its own speed.
import ./units { ClockError, Nanoseconds, million }

pub data SimClock { offset: Int, error: ClockError }

pub fn SimClock.count(self, true_time: Int) -> Nanoseconds {
  @offset * million + true_time * (million + @error)
}

pub fn SimClock.reading(self, true_time: Int) -> Int { @count(true_time) / million }

// The first true time at which the clock has reached this reading.
pub fn SimClock.time_of(self, reading: Int) -> Int {
  ((reading - @offset) * million).ceil_div(million + @error)
}

expect SimClock { offset: 5, error: -100_000 }.reading(1000) == 905

test "a timer is neither early nor late" (error: ClockError, offset: u32, wait: u32) {
  crystal = SimClock { offset, error }
  due = Int(offset) + wait + 1
  expect crystal.reading(crystal.time_of(due) - 1) < due <= crystal.reading(crystal.time_of(due))
}
