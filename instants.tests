import time

fn offset_text(nanoseconds: i128) -> Text { "{Offset { nanoseconds }}" }

test offset_text {
  0                                   => "0"
  1                                   => "+00:00:00.000000001"
  -1_500_000_000                      => "-00:00:01.5"
  10_000_000_000                      => "+00:00:10"
  nanoseconds_per_day                 => "+1d"
  -(1 << 32) * nanoseconds_per_second => "-49710d 06:28:16"
}

test "a time is written with only the decimal places that it needs" {
  day = start_of(time.Date { year: 987, month: 6, day: 5 })
  expect "{time_at(:gregorian, day)}" == "0987-06-05 00:00:00"
  expect "{time_at(:gregorian, day + 3_723_250_000_000)}" == "0987-06-05 01:02:03.25"
  expect "{time_at(:gregorian, day - 1)}" == "0987-06-04 23:59:59.999999999"
}

test "the start of a day is where std puts it" (day: time.Date) {
  expect start_of(day) == (i128(day.start_of_day().ms()) - time.min_millis) * 1_000_000
}

test "the instant before the year 0 is the last of the year -1" {
  expect "{time_at(:gregorian, -1)}" == "-0001-12-31 23:59:59.999999999"
  expect "{time_at(:gregorian, -nanoseconds_per_day)}" == "-0001-12-31 00:00:00"
}
