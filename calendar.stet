// Numbers the days of the true calendar, and of the simpler one that many clock chips use.
//
// std's dates end in 9999, which a 38-bit count of seconds outlasts, and they have no 29 February
// 2100. So this module has dates of its own. Their years go on back through 0 to -1.

must only panic explicitly

// Which years a clock takes to be leap years. `gregorian` is the true calendar.
pub type Calendar = gregorian | every_fourth_year

// The ranges of Year and DayNumber are wide enough for the widest counter with the longest tick.
const max_year: i128 = 2_000_000_000_000_000_000_000
const max_day_number: i128 = 720_000_000_000_000_000_000_000

pub type Year = i128 where -max_year <= it <= max_year
pub type Month = Int where 1 <= it <= 12
pub type Day = Int where 1 <= it <= 31

// A count of days from 1 January of the true year 0. Both calendars give a date the same number
// from March 1900 to February 2100.
pub type DayNumber = i128 where -max_day_number <= it <= max_day_number

// A date as a clock writes it. Whether there is such a day depends on the calendar.
pub data Date { year: Year, month: Month, day: Day }

pub Date is Ordered

pub Date is Shown {
  fn text(self) -> Text {
    sign = if @year < 0 { "-" } else { "" }
    "{sign}{@year.abs().text().pad_start(4, '0')}-{@month.zero_pad(2)}-{@day.zero_pad(2)}"
  }
}

// The years 100 to 1900 include this many that are divisible by 4 and aren't leap years.
const leap_days_skipped_by_1900 = 15

pub fn Calendar.is_leap_year(self, year: Year) -> Bool {
  match self {
    :gregorian => year % 4 == 0 and (year % 100 != 0 or year % 400 == 0)
    :every_fourth_year => year % 4 == 0
  }
}

pub fn Calendar.has(self, date: Date) -> Bool {
  date.day <= match date.month {
    2 => if @is_leap_year(date.year) { 29 } else { 28 }
    4 | 6 | 9 | 11 => 30
    else => 31
  }
}

pub fn Calendar.day_number(self, date: Date) -> i128 {
  @new_years_day(date.year) + days_before_month(date.month, @is_leap_year(date.year)) + date.day - 1
}

pub fn Calendar.date_of(self, day_number: DayNumber) -> Date {
  claim @has(result) and @day_number(result) == day_number

  year = @year_of(day_number)
  is_leap_year = @is_leap_year(year)
  day_of_year = Int(day_number - @new_years_day(year))
  month = month_of(day_of_year, is_leap_year)
  Date { year, month, day: day_of_year - days_before_month(month, is_leap_year) + 1 }
}

// How many days have to be added, on this calendar, to the date that it shows on a true date.
pub fn Calendar.days_behind(self, true_date: Date) -> i128 {
  @day_number(true_date) - Calendar.gregorian.day_number(true_date)
}

// Returns the next true date on which this calendar falls another day behind, if it ever does.
pub fn Calendar.next_slip_after(self, true_date: Date) -> Date? {
  require true_date.year <= max_year - 200, Calendar.gregorian.has(true_date)
  claim (result is none) == (self is :gregorian)
  claim if result is some(slip) {
    Calendar.gregorian.has(slip)
      and true_date < slip
      and slip.year <= true_date.year + 200
      and @days_behind(slip) == @days_behind(true_date) + 1
  }

  claim if result is some(slip) {
    every date: Date {
      if true_date <= date {
        (@days_behind(date) == @days_behind(true_date)) == (date < slip)
      }
    }
  }

  if self is :gregorian { return none }
  is_before_march_of_century = true_date.year % 100 == 0 and true_date.month < 3
  century = true_date.year.floor_div(100) + if is_before_march_of_century { 0 } else { 1 }
  first_of_march(100 * if century % 4 == 0 { century + 1 } else { century })
}

// A run of true dates on which a calendar stays the same number of days behind.
internal data Period { from: Date, days_behind: i128 }

// Splits the true dates from `first` to `last` at each one where this calendar slips.
internal fn Calendar.periods(self, first: Date, last: Date) -> List<Period> {
  proved require Calendar.gregorian.has(first), first <= last, 0 <= first.year, last.year <= 9999
  claim terminates
  claim result.size > 0 and result[0].from == first
  claim every period in result {
    first <= period.from <= last and period.days_behind == @days_behind(period.from)
  }

  claim every i in 1..result.size { result[i - 1].from < result[i].from }

  // Whoever looks a date up in the list gets the right number of days.
  claim every i, period in result {
    every date: Date {
      if period.from <= date <= last and (i + 1 == result.size or date < result[i + 1].from) {
        period.days_behind == @days_behind(date)
      }
    }
  }

  var periods = List<Period>(), from = first
  while from <= last {
    // By the year 9999, a calendar is fewer than 100 days behind.
    decreases 100 - @days_behind(from)
    invariant first <= from and Calendar.gregorian.has(from)
    invariant if periods.is_empty() { from == first } else { periods[0].from == first }
    invariant every period in periods { period.from < from }
    invariant every i, period in periods {
      every date: Date {
        if period.from <= date
            and date < (if i + 1 == periods.size { from } else { periods[i + 1].from }) {
          period.days_behind == @days_behind(date)
        }
      }
    }

    periods.push(Period { from, days_behind: @days_behind(from) })
    from = @next_slip_after(from) else break
  }

  periods
}

pub fn first_of_march(year: Year) -> Date { Date { year, month: 3, day: 1 } }

// A shift divides by 4 and rounds down, and is quicker than `floor_div` on 128 bits.
fn Calendar.new_years_day(self, year: Year) -> i128 {
  skipped_leap_days = match self {
    :gregorian => {
      centuries = (year + 99).floor_div(100)
      centuries - ((centuries + 3) >> 2)
    }
    :every_fourth_year => leap_days_skipped_by_1900
  }

  365 * year + ((year + 3) >> 2) - skipped_leap_days
}

fn Calendar.year_of(self, day_number: DayNumber) -> Year {
  claim 0 <= day_number - @new_years_day(result) < if @is_leap_year(result) { 366 } else { 365 }

  // Dividing by the length of an average year is never more than a year out.
  estimate: Year = match self {
    :gregorian => (day_number * 400).floor_div(146_097)
    :every_fourth_year => ((day_number + leap_days_skipped_by_1900) * 4).floor_div(1461)
  }

  if day_number < @new_years_day(estimate) { return estimate - 1 }
  if day_number < @new_years_day(estimate + 1) { estimate } else { estimate + 1 }
}

fn month_of(day_of_year: Int, is_leap_year: Bool) -> Month {
  require 0 <= day_of_year < 366

  // No month has more than 31 days, so this is the right month or the one before it.
  estimate = day_of_year / 31 + 1
  is_short = estimate < 12 and days_before_month(estimate + 1, is_leap_year) <= day_of_year
  if is_short { estimate + 1 } else { estimate }
}

fn days_before_month(month: Month, is_leap_year: Bool) -> Int {
  days_before_common_month(month) + if is_leap_year and month > 2 { 1 } else { 0 }
}

table days_before_common_month(month: Month) -> Int {
  1    => 0
  2    => 31
  3    => 59
  4    => 90
  5    => 120
  6    => 151
  7    => 181
  8    => 212
  9    => 243
  10   => 273
  11   => 304
  else => 334
}

// The numbering is right: stepping through a calendar by its leap years and the lengths of its
// months adds one each day.
pub proof fn days_are_consecutive(calendar: Calendar, today: Date, tomorrow: Date) {
  require calendar.has(today), is_day_after(calendar, today, tomorrow)
  claim calendar.day_number(tomorrow) == calendar.day_number(today) + 1
}

spec fn is_day_after(calendar: Calendar, today: Date, tomorrow: Date) -> Bool {
  Date { year, month, day } = today
  is_leap = year % 4 == 0 and (calendar is :every_fourth_year or year % 100 != 0 or year % 400 == 0)
  last_day = [31, if is_leap { 29 } else { 28 }, 31, 30, 31, 30, 31, 31, 30, 31, 30, 31][month - 1]
  if day < last_day {
    tomorrow.year == year and tomorrow.month == month and tomorrow.day == day + 1
  } else if month < 12 {
    tomorrow.year == year and tomorrow.month == month + 1 and tomorrow.day == 1
  } else {
    tomorrow.year == year + 1 and tomorrow.month == 1 and tomorrow.day == 1
  }
}

// A later date has a higher number, so no two dates share one.
pub proof fn numbers_follow_dates(calendar: Calendar, a: Date, b: Date) {
  require calendar.has(a), calendar.has(b)
  claim (a < b) == (calendar.day_number(a) < calendar.day_number(b))
  claim (a == b) == (calendar.day_number(a) == calendar.day_number(b))
}

pub proof fn first_slip_is_in_march_2100(true_date: Date) {
  require first_of_march(1900) <= true_date

  spec days_behind = Calendar.every_fourth_year.days_behind(true_date)
  claim (days_behind == 0) == (true_date < first_of_march(2100))
  claim (days_behind == 1) == (first_of_march(2100) <= true_date < first_of_march(2200))
}
