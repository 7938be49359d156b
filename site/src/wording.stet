// How the page writes angles and times.
import time
import ./rules/angles { in_degrees }

pub fn degrees(angle: Int) -> Text { "{in_degrees(angle).to_fixed(1)}°" }

// Rounding comes first, or a tiny negative number would read "-0.0".
pub fn to_a_tenth(number: F64) -> Text { number.round_to(1).to_fixed(1) }

pub const arcsecond_sign = "\u{2033}"

pub fn arcseconds(angle: F64) -> Text { "{to_a_tenth(angle)}{arcsecond_sign}" }

pub fn minutes_and_seconds(seconds: Int) -> Text { "{seconds / 60}:{(seconds % 60).zero_pad(2)}" }

// The time in UTC, some seconds after the start.
pub fn clock(start: Moment, second: Int) -> Text {
  at = time.time_of_day(start + 1s * second)
  "{at.hour.zero_pad(2)}:{at.minute.zero_pad(2)}:{at.second.zero_pad(2)}"
}

expect to_a_tenth(-0.04) == "0.0" and arcseconds(-1.26) == "-1.3\u{2033}"
expect minutes_and_seconds(3545) == "59:05"
expect clock(Moment.epoch() + 23h, 3661) == "00:01:01"
