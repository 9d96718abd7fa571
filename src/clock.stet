// Writes race times, which are nanoseconds since the gun.
import decimal

pub const hundredth = 10_000_000

// Every digit, as seconds.
pub fn exact_seconds(elapsed: i128) -> Text { decimal.text(elapsed, 9) }

pub fn official_hundredths(elapsed: u64) -> Int {
  // Rounding never makes a runner faster, and never costs a whole hundredth.
  claim 0 <= result * 10_000_000 - elapsed < 10_000_000

  Int(elapsed.ceil_div(hundredth))
}

// As in 9.58, 1:40.91 and 2:00:35.00.
pub fn official_time(elapsed: u64) -> Text {
  hundredths = official_hundredths(elapsed)
  (hours, minutes, seconds) = (hundredths / 360_000, hundredths / 6000 % 60, hundredths / 100 % 60)
  fraction = (hundredths % 100).zero_pad(2)
  if hours > 0 {
    return "{hours}:{minutes.zero_pad(2)}:{seconds.zero_pad(2)}.{fraction}"
  }

  if minutes > 0 { return "{minutes}:{seconds.zero_pad(2)}.{fraction}" }
  "{seconds}.{fraction}"
}
