import time
import ./calendar { Calendar }
import ./models { Model, TickLength }
import ./samples { day, gps_model, signed_counter, signed_model, span, unix_counter, unix_model }

fn wrap_times(counter: Counter, days: Span) -> List<Text> {
  Events(counter, days).filter_map(event => event.wrap.map(_ => "{event.reading.true_time}"))
}

test "a 31-bit count of seconds wraps in 2038, and jumps back to 1970" {
  [event] = Events(unix_counter(31), span("2027-01-01", "2099-12-31")).list() else panic("one wrap")
  expect event.reading.tick == 1 << 31 and event.reading.count == 0
  expect "{event.reading.true_time}" == "2038-01-19 03:14:08"
  expect "{event.reading.shown_time}" == "1970-01-01 00:00:00"
  expect "{event.reading.correction}" == "+24855d 03:14:08"
  expect event.wrap is some(wrap)
    and "{wrap.shown_before}, {wrap.jump}" == "2038-01-19 03:14:07, -24855d 03:14:07"
}

fn gps_weeks() -> Counter { gps_model().counters()[0] }

test "the GPS week number wraps on its published dates, and the epoch isn't a wrap" {
  expect wrap_times(gps_weeks(), span("1970-01-01", "2040-01-01"))
    == ["1999-08-22 00:00:00", "2019-04-07 00:00:00", "2038-11-21 00:00:00"]
}

test "a wrap at midnight belongs to the day that it starts" {
  expect wrap_times(gps_weeks(), span("2019-04-07", "2019-04-07")).size == 1
  expect wrap_times(gps_weeks(), span("1999-08-23", "2019-04-06")).is_empty()
}

test "a span with just one tick has a first reading, and one with no tick has none" {
  expect Events(gps_weeks(), span("2019-04-01", "2019-04-13")).first_reading()?.tick == 2048
  expect Events(gps_weeks(), span("2019-04-01", "2019-04-06")).first_reading() is none
}

// The true time of the tick that's held as a day opens, on a counter that began with the year 0.
fn start_time(seconds: Int, divided_by: Int, date: Str) -> Text {
  tick = TickLength { seconds, divided_by }
  counter = Model { ..unix_model(64), epoch: day("0000-01-01"), tick }.counters()[0]
  "{start_reading(counter, span(date, date))?.true_time else panic("there's no start")}"
}

test start_time {
  1, 1_000_000_000, "0000-01-01" => "0000-01-01 00:00:00"
  1, 1_000_000_000, "9999-12-31" => "9999-12-31 00:00:00"
  7, 1_000_000_000, "0000-01-02" => "0000-01-01 23:59:59.999999999"
  100_000_000, 1, "0003-03-03"   => "0000-01-01 00:00:00"
  100_000_000, 1, "0003-03-04"   => "0003-03-03 09:46:40"
}

test "a span can't end before it starts" {
  _ = Span(day("2030-01-02"), day("2030-01-01")) catch e {
    expect "{e}" == "the span ends on 2030-01-01, before it starts on 2030-01-02"
    return
  }

  panic("it was accepted")
}

test "wraps are counted without being stepped through" {
  tick = TickLength { seconds: 1, divided_by: 1_000_000_000 }
  counter = Model { ..unix_model(1), epoch: day("0000-01-01"), tick }.counters()[0]
  expect Events(counter, span("0000-01-01", "9999-12-31")).wrap_count()
    == 3_652_425 * i128(43_200_000_000_000) - 1
}

test "a wrap's correction can be a nanosecond out at a later tick, whose own is exact" {
  tick = TickLength { seconds: 1, divided_by: 60 }
  counter = Model { ..unix_model(32), tick }.counters()[0]
  [event] = Events(counter, span("1972-01-01", "1973-12-31")).list() else panic("one wrap")
  wrap = event.reading
  expect event.wrap is not none and "{wrap.true_time}" == "1972-04-08 12:06:28.266666666"
  expect "{wrap.correction}" == "+828d 12:06:28.266666666"

  later = counter.reading(5_681_664_000)
  expect "{later.true_time}" == "1973-01-01 00:00:00"
  expect "{later.shown_time}" == "1970-09-25 11:53:31.733333333"
  expect counter.correct(later.shown_time, wrap.correction)?.text()
    == "1972-12-31 23:59:59.999999999"
  expect "{later.correction}" == "+828d 12:06:28.266666667"
  expect counter.correct(later.shown_time, later.correction) == later.true_time
}

type SmallWidth = Int where 1 <= it <= 7
type Hours = Int where 1 <= it <= 60
type Days = Int where -20 <= it <= 60

test "the wraps are those of a counter that's stepped one tick at a time" (
  width: SmallWidth,
  hours: Hours,
  a: Days,
  b: Days,
) {
  (first, last) = (min(a, b), max(a, b))
  var expected = List<i128>(), count = 0
  for tick in 1..=61 * 24 {
    count = if count + 1 == 2.pow(width) { 0 } else { count + 1 }
    if count == 0 and first <= tick * hours / 24 <= last { expected.push(tick) }
  }

  counter = Model { ..unix_model(width), tick: TickLength { seconds: hours * 3600 } }.counters()[0]
  found = Events(counter, Span(time.Date.from_day_number(first), time.Date.from_day_number(last)))
  expect found.wrap_count() == expected.size
  expect found.filter_map(event => event.wrap.map(_ => i128(event.reading.tick))) == expected
}

fn timeline(counter: Counter, days: Span) -> List<Text> {
  Events(counter, days).map(event => {
    kinds = (if event.wrap is none { "" } else { " wrap" })
      + if event.is_slip { " slip" } else { "" }
    "{event.reading.true_time.date}{kinds} {event.reading.calendar_days}"
  })
}

test "the calendar slips in three centuries of four, in order with the wraps" {
  days = span("2027-01-01", "2500-03-01")
  expect timeline(unix_counter(33, :every_fourth_year), days) == [
    "2100-03-01 slip 1",
    "2200-03-01 slip 2",
    "2242-03-16 wrap 2",
    "2300-03-01 slip 3",
    "2500-03-01 slip 4",
  ]

  expect timeline(unix_counter(33), days) == ["2242-03-16 wrap 0"]
}

test "a slip belongs to the span that has its 1 March" {
  counter = unix_counter(40, :every_fourth_year)
  expect timeline(counter, span("2100-03-01", "2100-03-01")) == ["2100-03-01 slip 1"]
  expect timeline(counter, span("2100-03-02", "2200-02-28")).is_empty()
}

// Counts whole days from 25 February 2100.
fn late_chip(width: Int, days_per_tick: Int) -> Counter {
  tick = TickLength { seconds: days_per_tick * 86_400 }
  Model { ..unix_model(width, :every_fourth_year), epoch: day("2100-02-25"), tick }.counters()[0]
}

test "a wrap and a slip on the same tick are one event" {
  expect timeline(late_chip(2, 1), span("2100-01-01", "2100-03-05"))
    == ["2100-03-01 wrap slip 1", "2100-03-05 wrap 1"]
}

test "a long tick slips at its first tick in March" {
  expect timeline(late_chip(16, 7), span("2100-01-01", "2100-12-31")) == ["2100-03-04 slip 1"]
}

test "a signed 32-bit count of seconds overflows in 2038, and that isn't a wrap" {
  events = Events(signed_counter(32), span("2027-01-01", "2060-12-31"))
  expect events.overflow_count() == 1 and events.wrap_count() == 0

  [event] = events.list() else panic("one overflow")
  expect event.wrap is none and not event.is_slip
  expect event.reading.tick == 1 << 31 and event.reading.number() == -2_147_483_648
  expect event.overflow is some(overflow)
    and "{overflow.shown_before}, {overflow.jump}" == "2038-01-19 03:14:07, -49710d 06:28:15"
}

// Describes the overflow in 2018 of a signed 32-bit count of seconds from 1950.
fn overflow_from_1950(calendar: Calendar) -> Text {
  counter = Model { ..signed_model(32, calendar), epoch: day("1950-01-01") }.counters()[0]
  [event] = Events(counter, span("2018-01-01", "2018-12-31")).list() else panic("one event")
  Reading { shown_time, true_time, correction, .. } = event.reading
  expect "{true_time}" == "2018-01-19 03:14:08"
    and counter.correct(shown_time, correction) == true_time
  "{shown_time}, {event.overflow?.jump else panic("it's an overflow")}, {correction}"
}

test overflow_from_1950 {
  :gregorian         => "1881-12-12 20:45:52, -49710d 06:28:15, +49710d 06:28:16"
  :every_fourth_year => "1881-12-13 20:45:52, -49710d 06:28:15, +49710d 06:28:16"
}

test "overflows are counted without being stepped through" {
  tick = TickLength { seconds: 1, divided_by: 1_000_000_000 }
  counter = Model { ..signed_model(1), epoch: day("0000-01-01"), tick }.counters()[0]
  days = span("0000-01-01", "9999-12-31")
  expect Events(counter, days).overflow_count() == 3_652_425 * i128(43_200_000_000_000)
  expect Events(unix_counter(1), days).overflow_count() == 0
}

test "a signed counter's events are those of a number that's stepped one tick at a time" (
  width: SmallWidth,
  hours: Hours,
  a: Days,
  b: Days,
) {
  (first, last) = (min(a, b), max(a, b))
  half = 2.pow(width - 1)
  var expected = List<Text>(), number = 0
  for tick in 1..=61 * 24 {
    number = if number + 1 == half { -half } else { number + 1 }
    if first <= tick * hours / 24 <= last {
      if number == -half { expected.push("overflow {tick}") }
      if number == 0 { expected.push("wrap {tick}") }
    }
  }

  tick = TickLength { seconds: hours * 3600 }
  counter = Model { ..signed_model(width), tick }.counters()[0]
  var events =
    Events(counter, Span(time.Date.from_day_number(first), time.Date.from_day_number(last)))
  for index, name in expected {
    expect events.overflow_count() == expected[index..].count(it => it.starts_with("overflow"))
    expect events.wrap_count() == expected[index..].count(it => it.starts_with("wrap"))
    event = events.next() else panic("one is missing")
    expect (event.wrap is none) != (event.overflow is none)
    expect "{if event.wrap is none { "overflow" } else { "wrap" }} {event.reading.tick}" == name
  }

  expect events.overflow_count() == 0 and events.wrap_count() == 0 and events.next() is none
}

test "a caller who builds an unsigned counter's event can leave out what signed counters added" {
  [event] = Events(gps_weeks(), span("2019-04-07", "2019-04-07")).list() else panic("one wrap")
  Reading { tick, count, shown_time, true_time, correction, calendar_days, .. } = event.reading
  reading = Reading { tick, count, shown_time, true_time, correction, calendar_days }
  expect event == Event { reading, wrap: event.wrap, is_slip: false }
}
