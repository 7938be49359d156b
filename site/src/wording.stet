// How the page writes angles and times.
import time
import ./rules/angles { in_degrees }

pub fn degrees(angle: Int) -> Text { "{in_degrees(angle).to_fixed(1)}°" }

pub fn minutes_and_seconds(seconds: Int) -> Text { "{seconds / 60}:{(seconds % 60).zero_pad(2)}" }

// The time in UTC, some seconds after the start.
pub fn clock(start: Moment, second: Int) -> Text {
  at = time.time_of_day(start + 1s * second)
  "{at.hour.zero_pad(2)}:{at.minute.zero_pad(2)}:{at.second.zero_pad(2)}"
}

expect minutes_and_seconds(3545) == "59:05"
expect clock(Moment.epoch() + 23h, 3661) == "00:01:01"
