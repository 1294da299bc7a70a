// Converts between instants, which are counted in nanoseconds, and the times that a clock shows.

must only panic explicitly

import time
import ./calendar { Calendar, Date }

pub const nanoseconds_per_second = 1_000_000_000
pub const nanoseconds_per_day = 86_400 * nanoseconds_per_second

const max_instant: i128 = 50_000_000_000_000_000_000_000_000_000_000_000_000

// Nanoseconds from the start of the true year 0, with no leap seconds. It's negative before then.
pub type Instant = i128 where -max_instant <= it <= max_instant

// An instant in the years 0 to 10,000, as any that a caller names by one of std's dates is.
pub type NearInstant = Instant where 0 <= it <= 316_000_000_000_000_000_000

pub type NanosecondOfDay = Int where 0 <= it < nanoseconds_per_day

// A date and a time of day. It prints as 2100-02-29 06:28:15.25.
pub data DateTime { date: Date, nanosecond: NanosecondOfDay = 0 }

pub DateTime is Ordered

pub DateTime is Shown {
  fn text(self) -> Text { "{@date} {clock_text(@nanosecond)}" }
}

// A length of time that may be negative. It prints as +49710d 06:28:16, or as +1d, or as 0.
pub data Offset { nanoseconds: i128 }

pub Offset is Shown {
  fn text(self) -> Text {
    if @nanoseconds == 0 { return "0" }
    sign = if @nanoseconds < 0 { "-" } else { "+" }
    days = (@nanoseconds / nanoseconds_per_day).abs()
    rest = Int((@nanoseconds % nanoseconds_per_day).abs())
    if rest == 0 { return "{sign}{days}d" }
    if days == 0 { "{sign}{clock_text(rest)}" } else { "{sign}{days}d {clock_text(rest)}" }
  }
}

pub fn time_at(calendar: Calendar, instant: Instant) -> DateTime {
  claim calendar.has(result.date) and instant_of_time(calendar, result) == instant

  day = instant.floor_div(nanoseconds_per_day)
  DateTime { date: calendar.date_of(day), nanosecond: Int(instant - day * nanoseconds_per_day) }
}

pub fn instant_of_time(calendar: Calendar, shown: DateTime) -> i128 {
  calendar.day_number(shown.date) * nanoseconds_per_day + shown.nanosecond
}

pub fn start_of(day: time.Date) -> NearInstant {
  Calendar.gregorian.day_number(date_from(day)) * nanoseconds_per_day
}

pub fn date_from(day: time.Date) -> Date { Date { year: day.year, month: day.month, day: day.day } }

// Writes hours, minutes and seconds, and as many decimal places as it takes to be exact.
fn clock_text(nanosecond: NanosecondOfDay) -> Text {
  seconds = nanosecond / nanoseconds_per_second
  (hour, minute, second) = (seconds / 3600, seconds / 60 % 60, seconds % 60)
  whole = "{hour.zero_pad(2)}:{minute.zero_pad(2)}:{second.zero_pad(2)}"
  fraction = nanosecond % nanoseconds_per_second
  if fraction == 0 { whole } else { "{whole}.{fraction.zero_pad(9).trim_end_chars("0")}" }
}
