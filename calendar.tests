import time

test "the true calendar agrees with std's on every day of 400 years" {
  first = Calendar.gregorian.day_number(Date { year: 1970, month: 1, day: 1 })
  for offset in 0..146_097 {
    expected = time.Date.from_day_number(offset)
    date = Date { year: expected.year, month: expected.month, day: expected.day }
    expect Calendar.gregorian.date_of(first + offset) == date
    expect Calendar.gregorian.day_number(date) == first + offset
  }
}

test "only the simpler calendar has 29 February 2100" {
  leap_day = Date { year: 2100, month: 2, day: 29 }
  expect Calendar.every_fourth_year.has(leap_day) and not Calendar.gregorian.has(leap_day)

  march = Calendar.gregorian.day_number(Date { year: 2100, month: 3, day: 1 })
  expect Calendar.every_fourth_year.date_of(march) == leap_day
}

test "a day's number leads back to it" (calendar: Calendar, day_number: DayNumber) {
  date = calendar.date_of(day_number)
  expect calendar.has(date) and calendar.day_number(date) == day_number
}

// This steps back by the leap rules alone, and shares no arithmetic with the numbering.
test "both calendars count back a day at a time, through the year 0 to -801" {
  calendar = each(Calendar.all)
  var year = 1, month = 1, day = 1
  var number = calendar.day_number(Date { year, month, day })
  while year > -802 {
    date = Date { year, month, day }
    expect calendar.date_of(number) == date and calendar.day_number(date) == number

    (number, day) = (number - 1, day - 1)
    if day == 0 {
      (year, month) = if month == 1 { (year - 1, 12) } else { (year, month - 1) }
      is_skipped = calendar is :gregorian and [-100, -200, -300, -500, -600, -700].has(year)
      february = if year.abs() % 4 == 0 and not is_skipped { 29 } else { 28 }
      day = [31, february, 31, 30, 31, 30, 31, 31, 30, 31, 30, 31][month - 1]
    }
  }
}

fn new_year_text(year: Year) -> Text { "{Date { year, month: 1, day: 1 }}" }

test new_year_text {
  0       => "0000-01-01"
  -1      => "-0001-01-01"
  -208    => "-0208-01-01"
  -12_345 => "-12345-01-01"
}

test "the next slip is found from before the year 0 too" {
  expect Calendar.every_fourth_year.next_slip_after(first_of_march(-250)) == first_of_march(-200)
  expect Calendar.every_fourth_year.next_slip_after(first_of_march(-100)) == first_of_march(100)
}
