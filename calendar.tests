import time

test "the true calendar agrees with std's on every day of 400 years" {
  first = Calendar.gregorian.day_number(Date { year: 1970, month: 1, day: 1 })
  for offset in 0..146_097 {
    expected = time.Date.from_day_number(offset)
    date = Date { year: expected.year, month: expected.month, day: expected.day }
    expect Calendar.gregorian.date_of(first + offset) == date
    expect Calendar.gregorian.day_number(date) == first + offset
  }
}

test "only the simpler calendar has 29 February 2100" {
  leap_day = Date { year: 2100, month: 2, day: 29 }
  expect Calendar.every_fourth_year.has(leap_day) and not Calendar.gregorian.has(leap_day)

  march = Calendar.gregorian.day_number(Date { year: 2100, month: 3, day: 1 })
  expect Calendar.every_fourth_year.date_of(march) == leap_day
}

test "a day's number leads back to it" (calendar: Calendar, day_number: DayNumber) {
  date = calendar.date_of(day_number)
  expect calendar.has(date) and calendar.day_number(date) == day_number
}
