// Compares saved reports and overviews with those of a device that's stepped one tick at a time.
// The device is written from SPEC.md and README.md on std's dates, and shares no arithmetic with
// the package.

import grants
import rollover { Calendar, CounterFormat, Model, Span, TickLength }
import system { FakeDisk }
import time

with Fs, Disk, FileInfo, FileControl = FakeDisk.new()

const second: i128 = 1_000_000_000
const whole_day: i128 = 86_400 * second

fn date(year: Int, month: Int, day: Int) -> time.Date {
  time.Date.of(year, month, day) else panic("that isn't a date")
}

// A chip's calendar repeats the true years 2000 to 2003 for ever.
fn day_count(calendar: Calendar, day: time.Date) -> Int {
  if calendar is :gregorian { return day.day_number() }
  in_cycle = date(2000 + day.year % 4, day.month, day.day)
  1461 * (day.year / 4) + in_cycle.day_number() - date(2000, 1, 1).day_number()
}

fn day_text(calendar: Calendar, count: Int) -> Text {
  // std has no year before 0, so both calendars are read off their cycle that starts in 2000.
  (years, days) = if calendar is :gregorian { (400, 146_097) } else { (4, 1461) }
  since_2000 = count - day_count(calendar, date(2000, 1, 1))
  day = time.Date.from_day_number(date(2000, 1, 1).day_number() + since_2000.floor_mod(days))
  year = day.year + since_2000.floor_div(days) * years
  sign = if year < 0 { "-" } else { "" }
  "{sign}{year.abs().zero_pad(4)}-{day.month.zero_pad(2)}-{day.day.zero_pad(2)}"
}

fn clock_text(nanoseconds: i128) -> Text {
  whole = time.TimeOfDay.from_ms_since_midnight(Int(nanoseconds / second) * 1000)
  var decimals = ".{Int(nanoseconds % second).zero_pad(9)}"
  while decimals.ends_with("0") or decimals == "." { _ = decimals.pop() }
  "{whole}{decimals}"
}

fn offset_text(nanoseconds: i128) -> Text {
  if nanoseconds == 0 { return "0" }
  size = nanoseconds.abs()
  var parts = List<Text>()
  if size >= whole_day { parts.push("{size / whole_day}d") }
  if size % whole_day > 0 { parts.push(clock_text(size % whole_day)) }
  (if nanoseconds < 0 { "-" } else { "+" }) + parts.join(" ")
}

// Nanoseconds from the start of the epoch's day until a number of ticks have passed. A negative
// number counts back.
fn elapsed(model: Model, ticks: Int) -> i128 {
  i128(model.epoch_time.ms_since_midnight()) * 1_000_000
    + (i128(ticks) * model.tick.seconds * second).floor_div(model.tick.divided_by)
}

fn true_day(model: Model, tick: Int) -> time.Date {
  model.epoch.plus_days(Int(elapsed(model, tick) / whole_day)) else panic("it's after 9999")
}

fn time_text(model: Model, calendar: Calendar, ticks: Int) -> Text {
  passed = elapsed(model, ticks)
  count = day_count(calendar, model.epoch) + Int(passed.floor_div(whole_day))
  "{day_text(calendar, count)} {clock_text(passed.floor_mod(whole_day))}"
}

// How many more days the device's calendar has than the true one, from the epoch to a true day.
fn extra_days(model: Model, day: time.Date) -> Int {
  day_count(model.calendar, day)
    - day_count(model.calendar, model.epoch)
    - (day.day_number() - model.epoch.day_number())
}

// `count` is the number that the device holds, so it goes below zero if the counter is signed.
fn counter_lines(model: Model, format: CounterFormat, span: Span) -> List<Text> {
  (width, lowest) = match format {
    :unsigned(bits) => (bits, i128(0))
    :signed(bits) => (bits, -(i128(1) << (bits - 1)))
  }

  opening = (span.first_day.day_number() - model.epoch.day_number()) * whole_day
  var rows = List<Text>(), tick = 0, count = 0, count_before = 0, extra_before = 0
  var wraps = 0, overflows = 0
  while true_day(model, tick) <= span.last_day {
    extra = extra_days(model, true_day(model, tick))
    (is_wrap, is_leap_day) = (count == 0 and count_before != 0, extra != extra_before)
    is_overflow = count < 0 and count_before >= 0

    // The device holds this tick as the span opens if the next one comes later than that.
    is_start = rows.is_empty() and elapsed(model, tick + 1) > opening
    is_listed = true_day(model, tick) >= span.first_day and (is_wrap or is_overflow or is_leap_day)
    if is_start or is_listed {
      when = "{tick} {time_text(model, :gregorian, tick)}"
      shown = time_text(model, model.calendar, count)
      correction = offset_text(elapsed(model, tick) - elapsed(model, count) + extra * whole_day)
      if is_start { rows.push("start {when} {shown} {correction}") }
      if is_listed and (is_wrap or is_overflow) {
        label = (if is_wrap { "wrap" } else { "overflow" })
          + if is_leap_day { ", leap day" } else { "" }
        before = time_text(model, model.calendar, count_before)
        jump = offset_text(elapsed(model, count) - elapsed(model, count_before))
        rows.push("{label} {when} {before} {shown} {jump} {correction}")
        if is_wrap { wraps += 1 } else { overflows += 1 }
      } else if is_listed {
        rows.push("leap day {when} {shown} {correction}")
      }
    }

    (tick, count_before, extra_before) = (tick + 1, count, extra)
    count = if count + 1 == lowest + (i128(1) << width) { Int(lowest) } else { count + 1 }
  }

  if span.last_day < model.epoch { rows.push("No tick falls in the span.") }
  wrap_text = "{wraps} wrap{if wraps == 1 { "" } else { "s" }}"
  overflow_text = "{overflows} overflow{if overflows == 1 { "" } else { "s" }}"
  if format is :unsigned(_) { return ["{width}-bit counter: {wrap_text}"] + rows }
  ["signed {width}-bit counter: {overflow_text}, {wrap_text}"] + rows
}

const extra_day_rule =
  "A counter's own table includes each extra day, from its first tick on or after 1 March."

fn calendar_lines(model: Model, span: Span) -> List<Text> {
  first = max(model.epoch, span.first_day)
  if model.calendar is :gregorian or first > span.last_day { return [] }
  var lines: List<Text> = [
    "Count days as the device does, with a 29 February in every fourth year, even 2100.",
    "Calendar correction, by true date",
    "From Correction",
    "{first} {offset_text(extra_days(model, first) * whole_day)}",
  ]

  for year in first.year..=span.last_day.year {
    march = date(year, 3, 1)
    if year % 4 == 0 and time.Date.of(year, 2, 29) is none and first < march <= span.last_day {
      lines.push("{march} +{extra_days(model, march)}d")
    }
  }

  lines + [extra_day_rule]
}

fn expected_lines(model: Model, span: Span) -> List<Text> {
  divisor = if model.tick.divided_by == 1 { "" } else { "/{model.tick.divided_by}" }
  is_true = model.calendar is :gregorian
  heading: List<Text> = [
    "Rollover rehearsal report",
    "Model {model.name}",
    "Epoch {model.epoch} {model.epoch_time}",
    "Tick {model.tick.seconds}{divisor} s",
    "Calendar {if is_true { "Gregorian" } else { "every fourth year is a leap year" }}",
    "Span {span.first_day} to {span.last_day}",
    "Times are in UTC. Add a row's correction to the shown time, until the next row's tick.",
  ]

  heading
    + calendar_lines(model, span)
    + model.counter_widths.flat_map(width => counter_lines(model, :unsigned(width), span))
    + model.counter_formats.flat_map(format => counter_lines(model, format, span))
}

// Reads a model's row of the overview off its stepped tables, and returns it after its first
// change. True times sort as text does, and before "none".
fn overview_row(model: Model, span: Span) -> (Text, Text) {
  var first = "none", what = "", is_wrong = false
  for format in model.counter_widths.map(it => CounterFormat.unsigned(it)) + model.counter_formats {
    lines = counter_lines(model, format, span)
    counter = lines[0].cut_text(" counter").0
    for line in lines[1..] {
      if line.starts_with("start") {
        if not line.ends_with(" 0") { is_wrong = true }
        continue
      }

      words = line.words().list()
      tick_at = words.find_where(word => word.to_int() is not none) else continue
      label = words[..tick_at].join(" ")
      when = "{words[tick_at + 1]} {words[tick_at + 2]}"
      if label == "wrap" and format is :signed(_) { continue }
      if when < first { (first, what) = (when, " {counter} {label}") }
    }
  }

  (first, "{model.name} {first}{what} {if is_wrong { "yes" } else { "no" }} {model.name}.txt")
}

fn overview_lines(fleet: [Model], span: Span) -> List<Text> {
  heading: List<Text> = [
    "Fleet overview, {span.first_day} to {span.last_day}",
    "Model First change Counter Event Wrong at start Report",
  ]

  rows = fleet.map(model => overview_row(model, span))
  var firsts = rows.map(row => row.0).sorted()
  firsts.dedup()
  heading + firsts.flat_map(first => rows.filter(row => row.0 == first).map(row => row.1))
}

// This leaves out spacing and the tables' headings, which reports.tests covers.
fn saved_lines(name: Str) -> List<Text> {
  text = (Fs.files.get(name) else panic("no such file")).utf8_lossy()
  text.lines()
    .filter(line => not line.is_empty() and not line.starts_with("Event"))
    .map(line => line.words().list().join(" "))
}

fn check_reports(fleet: [Model], span: Span) {
  _ = rollover.write_reports(grants.fake_folder(), fleet, span)
  expect Fs.files.size == fleet.size + 1
  expect saved_lines("overview.txt") == overview_lines(fleet, span)
  for model in fleet {
    expect saved_lines("{model.name}.txt") == expected_lines(model, span)
  }
}

// It has an unsigned and a signed counter of each width.
fn chip(widths: List<Int>, epoch: time.Date, seconds: Int, divided_by: Int = 1) -> Model {
  Model {
    name: "chip",
    counter_widths: widths,
    counter_formats: widths.map(width => CounterFormat.signed(width)),
    epoch,
    tick: TickLength { seconds, divided_by },
    calendar: :every_fourth_year,
  }
}

test "every leap day and wrap is listed, from the earliest epoch for eight thousand years" {
  slow = chip([2, 7, 64], date(1900, 3, 1), 100_000_000)
  fleet = [slow, Model { ..slow, name: "true", counter_widths: [9], calendar: :gregorian }]
  check_reports(fleet, Span(date(each(0, 2250), 1, 1), date(9990, 12, 31)))
}

test "a signed counter that jumps to before the year 0 is listed on both calendars" {
  slow = Model { ..chip([11, 12], date(1900, 3, 1), 100_000_000), calendar: each(Calendar.all) }
  check_reports([slow], Span(date(each(1900, 8400), 1, 1), date(9990, 12, 31)))
}

test "a signed counter steps back and forth across the start of the year 0" {
  early = Model { ..chip([1, 4, 6], date(0, 1, 1), 10_000_000, 3), calendar: :gregorian }
  check_reports([early], Span(date(0, 1, 1), date(20, 1, 1)))
}

test "a long table loses nothing between its pages" {
  check_reports([chip([1], date(2000, 1, 1), 7_000_000)], Span(date(2000, 1, 1), date(2510, 1, 1)))
}

test "every short span around 1 March 2100 has its start and its own ticks' rows" {
  fleet = [chip([1, 2], date(2100, 2, 25), each(43_200, 86_400, 2 * 86_400, 3 * 86_400))]
  days = date(2100, 2, 24).through(date(2100, 3, 3))
  for first, first_day in days {
    for last_day in days[first..] { check_reports(fleet, Span(first_day, last_day)) }
  }
}

test "fast ticks are listed to the nanosecond" {
  (seconds, divided_by, ms) = each((3, 2, 600_000), (1, 32_768, 10), (100_003, 999_999_937, 40))
  day = date(2100, 2, 28)
  epoch_time = time.TimeOfDay.from_ms_since_midnight(86_400_000 - ms)
  check_reports([Model { ..chip([3, 8], day, seconds, divided_by), epoch_time }], Span(day, day))
}

// These ranges keep a rehearsal short enough to step through.
type Narrow = Int where 1 <= it <= 9
type Seconds = Int where 3600 <= it <= 100_000_000
type Divisor = Int where 1 <= it <= 7
type TicksFromEpoch = Int where -20 <= it <= 300

// This reaches back to 1 March 1900.
type DaysEarly = Int where 0 <= it <= 73_048

data Device { width: Narrow, calendar: Calendar, epoch_time: time.TimeOfDay, divided_by: Divisor }

test "any fleet's reports are those of its stepped devices" (
  devices: [Device; 2],
  days_early: DaysEarly,
  seconds: Seconds,
  a: TicksFromEpoch,
  b: TicksFromEpoch,
) {
  epoch = date(2100, 2, 28).day_number() - days_early
  var fleet = List<Model>()
  for index, Device { width, calendar, epoch_time, divided_by } in devices {
    base = chip([width + 2, width], time.Date.from_day_number(epoch), seconds, divided_by)
    fleet.push(Model { ..base, name: "meter {index}", calendar, epoch_time })
  }

  first_day = time.Date.from_day_number(epoch + min(a, b) * seconds / 86_400)
  last_day = time.Date.from_day_number(epoch + max(a, b) * seconds / 86_400)
  check_reports(fleet, Span(first_day, last_day))
}

// The centuries from 2100 to 2500, of which 2400 has a true leap day.
type Century = Int where 21 <= it <= 25
type DaysAround = Int where 0 <= it <= 40

// This reads a report as an engineer would. Its counter never wraps, so the calendar's correction
// is all that it needs.
test "a report's tables agree from each day's first tick, and it says so if they differ before" (
  seconds: Seconds,
  days_early: DaysEarly,
  century: Century,
  before: DaysAround,
  after: DaysAround,
) {
  epoch = time.Date.from_day_number(date(2100, 2, 28).day_number() - days_early)
  march = date(100 * century, 3, 1).day_number()
  span = Span(time.Date.from_day_number(march - before), time.Date.from_day_number(march + after))
  model = Model { ..chip([64], epoch, seconds), counter_formats: [] }
  _ = rollover.write_reports(grants.fake_folder(), [model], span)
  lines = saved_lines("chip.txt")

  // Each row's true time, or its date in the calendar's table, and its correction.
  rows = lines.map(line => line.split(' ').map(word => "{word}"))
  by_date = rows.filter(row => time.Date.parse(row[0]) is not none).map(row => (row[0], row[1]))
  by_tick = rows.filter(row => row[0] is "start" | "leap").map(row => {
    ("{row[row.size - 5]} {row[row.size - 4]}", row[row.size - 1])
  })

  for day in max(epoch, span.first_day).through(span.last_day) {
    wanted = correction_at(by_date, "{day}")
    if correction_at(by_tick, "{day} 00:00:00") != wanted { expect lines.has(extra_day_rule) }

    tick = ((day.day_number() - epoch.day_number()) * 86_400).ceil_div(seconds)
    if true_day(model, tick) == day {
      expect correction_at(by_tick, time_text(model, :gregorian, tick)) == wanted
    }
  }
}

fn correction_at(rows: [(Text, Text)], when: Str) -> Text {
  (rows.last_where(row => row.0 <= when) else panic("no row is in force")).1
}

// Ticks of a few half days, from epochs that are days apart, often tie and meet the leap day.
type Small = Int where 1 <= it <= 5
type DayOfSpan = Int where 0 <= it <= 24

data Meter { counters: [(Bool, Small); 2], calendar: Calendar, half_days: Small, days_early: Small }

test "any fleet's overview is that of its stepped devices" (
  meters: [Meter; 5],
  a: DayOfSpan,
  b: DayOfSpan,
) {
  march = date(2100, 3, 1).day_number()
  var fleet = List<Model>()
  for index, Meter { counters, calendar, half_days, days_early } in meters {
    fleet.push(Model {
      name: "meter {index}",
      counter_formats: counters.map(((is_signed, width)) => {
        if is_signed { CounterFormat.signed(width) } else { CounterFormat.unsigned(width) }
      }),
      epoch: time.Date.from_day_number(march - 2 * days_early),
      tick: TickLength { seconds: 43_200 * half_days },
      calendar,
    })
  }

  first_day = time.Date.from_day_number(march - 12 + min(a, b))
  last_day = time.Date.from_day_number(march - 12 + max(a, b))
  check_reports(fleet, Span(first_day, last_day))
}
