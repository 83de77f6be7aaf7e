// What the committee reads from the clock, and how a boat's time is corrected.
import time { Timestamp }
import ./ratings { Rating }

// It keeps its text, so that a sheet reads back as it was entered.
pub type Time { written: Text, pub readonly seconds: Int }

pub Time is Shown, FromText {
  misfit = "must be an RFC 3339 time in whole seconds"

  fn text(self) -> Text { @written }

  fn read(text: Str) -> Time? {
    timestamp = Timestamp.parse(text) catch _ { return none }
    if not is_strict_and_whole(text) { return none }
    Time { written: text, seconds: timestamp.to_parts().0 }
  }
}

// The library also takes a space for the T and an offset with no colon, and it drops the end of a
// long fraction.
fn is_strict_and_whole(timestamp: [u8]) -> Bool {
  after_seconds = timestamp["2027-05-01T14:00:00".size..]
  offset = after_seconds[after_seconds.skip(0, zero_fraction)..]
  not timestamp.has(' ') and offset is ['Z' | 'z'] | ['+' | '-', _, _, ':', _, _]
}

const zero_fraction = ascii_set(".0")

pub type Laps = Int where 1 <= it <= 99

// The exact corrected time, to the nearest second, with a half going up.
pub spec fn nearest_second(adjusted: Int, rating: Rating, laps: Laps, most_laps: Laps) -> Int {
  (above, below) = match rating {
    :factor(factor) => (max(adjusted, 1) * factor.units * most_laps, 1_000 * laps)
    :yardstick(yardstick) => (max(adjusted, 1) * 1_000 * most_laps, yardstick * laps)
  }

  (2 * above + below) / (2 * below)
}

// `adjusted` is the elapsed time plus the boat's adjustment, in seconds, and counts as at least 1.
pub fn corrected_time(adjusted: Int, rating: Rating, laps: Laps, most_laps: Laps) -> Int {
  claim result == nearest_second(adjusted, rating, laps, most_laps)

  (numerator, denominator) = rating.fraction()
  max(adjusted, 1).mul_div(numerator * most_laps, denominator * laps, :half_up)
    else panic("a series' decisions can't add up to that much time")
}

// How a boat's corrected time was reached. The last three are in seconds.
pub data Timing { rating: Rating, laps: Laps?, elapsed: Int, adjustment: Int, corrected: Int }
