import ./models { Model, TickLength }
import ./samples { day, midnight, signed_counter, signed_model, unix_counter }

test "the last values of Unix time show the well-known dates" {
  expect "{unix_counter(31).shown_time(0x7fff_ffff)}" == "2038-01-19 03:14:07"
  expect "{unix_counter(32).shown_time(0xffff_ffff)}" == "2106-02-07 06:28:15"
  expect "{unix_counter(63).shown_time(0x7fff_ffff_ffff_ffff)}" == "292277026596-12-04 15:30:07"
}

test "a chip that leaps every fourth year shows 29 February on 1 March 2100" {
  counter = unix_counter(32, :every_fourth_year)
  expect counter.true_time(4_107_542_400) == midnight(2100, 3, 1)
  expect counter.shown_time(4_107_542_400) == midnight(2100, 2, 29)
  expect counter.count_for(midnight(2100, 2, 29)) == 4_107_542_400
}

test "a time between ticks is rounded down" {
  expect unix_counter(32).count_for(DateTime { ..midnight(1970, 1, 2), nanosecond: 1 }) == 86_400
}

test "a time that the device can't show has no count" {
  counter = unix_counter(32)
  expect counter.count_for(each(midnight(1969, 12, 31), midnight(2106, 2, 8))) is none
  expect counter.count_for(midnight(2100, 2, 29)) is none
}

test "a counter's range ends where it wraps" {
  counter = unix_counter(32)
  wrap = counter.true_time(1 << 32)
  expect "{wrap}" == "2106-02-07 06:28:16" and counter.count_for(wrap) is none
  expect counter.count_for(DateTime { ..wrap, nanosecond: wrap.nanosecond - 1 }) == 0xffff_ffff
}

test "the ends of every width convert to a date and back, with the longest and shortest ticks" {
  (seconds, divided_by) = each((100_000_000, 1), (1, 1_000_000_000), (99_999_999, 999_999_937))
  timebase = Timebase { epoch: unix_counter(1).timebase.epoch, seconds, divided_by }
  for calendar in Calendar.all {
    for width in 1..=max_width {
      counter = Counter.new(width, calendar, timebase)
      for count in [0, u64(counter.limit() - 1)] {
        expect counter.count_for(counter.shown_time(count)) == count
      }
    }
  }
}

// Describes the first reading of a true day, on a chip that leaps every fourth year.
fn chip_on(width: Int, year: u16, month: Int, day: Int) -> Text {
  counter = unix_counter(width, :every_fourth_year)
  reading = counter.reading(counter.tick_at(midnight(year, month, day)) else panic("no such tick"))
  "{reading.shown_time.date} {reading.correction}"
}

test chip_on {
  40, 2000, 3, 1  => "2000-03-01 0"
  40, 2100, 2, 28 => "2100-02-28 0"
  40, 2100, 3, 1  => "2100-02-29 +1d"
  40, 2100, 3, 2  => "2100-03-01 +1d"
  40, 2200, 2, 28 => "2200-02-27 +1d"
  40, 2200, 3, 1  => "2200-02-28 +2d"
  40, 2400, 3, 1  => "2400-02-27 +3d"
  31, 2100, 2, 28 => "2032-02-09 +24855d 03:14:08"
  31, 2100, 3, 1  => "2032-02-10 +24856d 03:14:08"
}

test "the correction starts on the very second that March 2100 does" {
  counter = unix_counter(32, :every_fourth_year)
  expect counter.reading(4_107_542_399).calendar_days == 0
  expect counter.reading(4_107_542_400).calendar_days == 1
}

test "a corrected reading is the true time" (width: Width, calendar: Calendar, tick: Tick) {
  counter = unix_counter(width, calendar)
  reading = counter.reading(tick)
  expect counter.correct(reading.shown_time, reading.correction) == reading.true_time
}

fn corrected(calendar: Calendar, month: Int, day: Int, hours: Int) -> Text {
  correction = Offset { nanoseconds: i128(hours) * 3_600_000_000_000 }
  sum = unix_counter(32, calendar).correct(midnight(2100, month, day), correction)
  "{sum else panic("it's in range")}"
}

test corrected {
  :gregorian, 2, 28, 24         => "2100-03-01 00:00:00"
  :every_fourth_year, 2, 28, 24 => "2100-02-29 00:00:00"
  :gregorian, 3, 1, -1          => "2100-02-28 23:00:00"
  :every_fourth_year, 3, 1, -1  => "2100-02-29 23:00:00"
}

test "a correction can't lead out of the calendar" {
  nanoseconds = each(i128.min_value(), i128.max_value())
  expect unix_counter(32).correct(midnight(2000, 1, 1), Offset { nanoseconds }) is none
  expect unix_counter(32).correct(midnight(2100, 2, 29), Offset { nanoseconds: 0 }) is none
}

test "an unsigned counter's time can't be corrected to before the year 0" {
  expect unix_counter(32).correct(midnight(0, 1, 1), Offset { nanoseconds: 0 }) == midnight(0, 1, 1)
  expect unix_counter(32).correct(midnight(0, 1, 1), Offset { nanoseconds: -1 }) is none
}

// Describes what a value shows and the number that it stands for, once it has converted back.
fn converted(counter: Counter, count: u64) -> Text {
  expect counter.count_for(counter.shown_time(count)) == count
  "{counter.shown_time(count)} is {counter.reading(count).number()}"
}

fn signed_seconds(width: Int, count: u64) -> Text { converted(signed_counter(width), count) }

test signed_seconds {
  32, 2_147_483_647             => "2038-01-19 03:14:07 is 2147483647"
  32, 2_147_483_648             => "1901-12-13 20:45:52 is -2147483648"
  32, 4_294_967_295             => "1969-12-31 23:59:59 is -1"
  37, 68_719_476_736            => "-0208-05-13 16:27:44 is -68719476736"
  64, 9_223_372_036_854_775_808 => "-292277022657-01-27 08:29:52 is -9223372036854775808"
  1, 0                          => "1970-01-01 00:00:00 is 0"
  1, 1                          => "1969-12-31 23:59:59 is -1"
}

fn signed_thirds(count: u64) -> Text {
  tick = TickLength { seconds: 1, divided_by: 3 }
  converted(Model { ..signed_model(8), tick }.counters()[0], count)
}

test signed_thirds {
  255 => "1969-12-31 23:59:59.666666666 is -1"
  254 => "1969-12-31 23:59:59.333333333 is -2"
  128 => "1969-12-31 23:59:17.333333333 is -128"
}

test "an unsigned counter's number is its value" {
  expect unix_counter(64).reading(u64.max_value()).number() == u64.max_value()
  expect unix_counter(32).reading((1 << 32) + 5).number() == 5
}

fn at(date: DateTime, hour: Int, minute: Int, second: Int, nanosecond: Int = 0) -> DateTime {
  DateTime { ..date, nanosecond: ((hour * 60 + minute) * 60 + second) * 1_000_000_000 + nanosecond }
}

test "a signed counter's range is from its lowest number until the tick after its highest" {
  counter = signed_counter(32)
  expect counter.count_for(at(midnight(1901, 12, 13), 20, 45, 51, each(0, 999_999_999))) is none
  expect counter.count_for(at(midnight(1969, 12, 31), 23, 59, 59, 500_000_000)) == 4_294_967_295
  expect counter.count_for(at(midnight(2038, 1, 19), 3, 14, 7, 999_999_999)) == 2_147_483_647
  expect counter.count_for(at(midnight(2038, 1, 19), 3, 14, 8)) is none
}

test "no tick comes before the epoch, even for a signed counter" {
  expect signed_counter(32).tick_at(midnight(1969, 12, 31)) is none
}

test "only a chip that leaps every fourth year counts back through 29 February 1900" {
  chip = signed_counter(33, :every_fourth_year)
  march = chip.count_for(midnight(1900, 3, 1)) else panic("it's in range")
  expect chip.shown_time(march - 86_400) == midnight(1900, 2, 29)
  expect chip.count_for(midnight(1900, 2, 29)) == march - 86_400
  expect signed_counter(33).shown_time(march - 86_400) == midnight(1900, 2, 28)
  expect signed_counter(33).count_for(midnight(1900, 2, 29)) is none
}

test "a time that's shown long before the year 0 can be corrected" {
  counter = signed_counter(64)
  Reading { shown_time, correction, .. } = counter.reading(1 << 63)
  expect counter.correct(shown_time, correction)?.text() == "292277026596-12-04 15:30:08"
  expect counter.correct(shown_time, Offset { nanoseconds: -nanoseconds_per_day })?.text()
    == "-292277022657-01-26 08:29:52"
  expect counter.correct(shown_time, Offset { nanoseconds: i128.min_value() }) is none
}

test "the ends of every signed width convert back and can be corrected, at the models' limits" {
  (seconds, divided_by) = each((100_000_000, 1), (1, 1_000_000_000), (99_999_999, 999_999_937))
  (calendar, epoch) = each(
    (Calendar.gregorian, "0000-01-01"),
    (Calendar.gregorian, "9999-12-31"),
    (Calendar.every_fourth_year, "1900-03-01"),
  )
  for width in 1..=max_width {
    tick = TickLength { seconds, divided_by }
    counter = Model { ..signed_model(width, calendar), epoch: day(epoch), tick }.counters()[0]
    half = counter.limit() / 2
    for count in [0, half - 1, half, 2 * half - 1] {
      reading = counter.reading(count)
      expect counter.count_for(reading.shown_time) == u64(count)
      expect counter.correct(reading.shown_time, reading.correction) == reading.true_time
    }
  }
}
