import time
import ./samples { day, gps_model, signed_model, span, unix_model }

fn report(model: Model, days: Span) -> Text {
  var bytes = List<u8>()
  render(model, model.counters(), days, piece => bytes.extend(piece))
  bytes.into_text() else panic("a report is UTF-8")
}

test "a report lists each counter's wraps, jumps and corrections" {
  chip = Model { ..unix_model(32, :every_fourth_year), counter_widths: [31, 32, 48] }
  expect report(chip, span("2027-01-01", "2150-12-31")) == """
    Rollover rehearsal report

    Model     unix
    Epoch     1970-01-01 00:00:00
    Tick      1 s
    Calendar  every fourth year is a leap year
    Span      2027-01-01 to 2150-12-31

    Times are in UTC. Add a row's correction to the shown time, until the next row's tick.
    Count days as the device does, with a 29 February in every fourth year, even 2100.

    Calendar correction, by true date
    From        Correction
    2027-01-01  0
    2100-03-01  +1d
    A counter's own table includes each extra day, from its first tick on or after 1 March.

    31-bit counter: 2 wraps
    Event           Tick  True time            Shown before         Shown                Jump              Correction
    start     1798761600  2027-01-01 00:00:00                       2027-01-01 00:00:00                    0
    wrap      2147483648  2038-01-19 03:14:08  2038-01-19 03:14:07  1970-01-01 00:00:00  -24855d 03:14:07  +24855d 03:14:08
    leap day  4107542400  2100-03-01 00:00:00                       2032-02-10 20:45:52                    +24856d 03:14:08
    wrap      4294967296  2106-02-07 06:28:16  2038-01-19 03:14:07  1970-01-01 00:00:00  -24855d 03:14:07  +49711d 06:28:16

    32-bit counter: 1 wrap
    Event           Tick  True time            Shown before         Shown                Jump              Correction
    start     1798761600  2027-01-01 00:00:00                       2027-01-01 00:00:00                    0
    leap day  4107542400  2100-03-01 00:00:00                       2100-02-29 00:00:00                    +1d
    wrap      4294967296  2106-02-07 06:28:16  2106-02-06 06:28:15  1970-01-01 00:00:00  -49710d 06:28:15  +49711d 06:28:16

    48-bit counter: 0 wraps
    Event           Tick  True time            Shown before  Shown                Jump  Correction
    start     1798761600  2027-01-01 00:00:00                2027-01-01 00:00:00        0
    leap day  4107542400  2100-03-01 00:00:00                2100-02-29 00:00:00        +1d

    """
}

test "a counter that wrapped before the span starts with a correction" {
  crystal = Model { ..unix_model(32), tick: TickLength { seconds: 1, divided_by: 32_768 } }
  expect report(crystal, span("2027-01-01", "2027-01-02")) == """
    Rollover rehearsal report

    Model     unix
    Epoch     1970-01-01 00:00:00
    Tick      1/32768 s
    Calendar  Gregorian
    Span      2027-01-01 to 2027-01-02

    Times are in UTC. Add a row's correction to the shown time, until the next row's tick.

    32-bit counter: 1 wrap
    Event            Tick  True time            Shown before                   Shown                Jump                    Correction
    start  58941820108800  2027-01-01 00:00:00                                 1970-01-01 16:49:04                          +20818d 07:10:56
    wrap   58944131170304  2027-01-01 19:35:28  1970-01-02 12:24:31.999969482  1970-01-01 00:00:00  -1d 12:24:31.999969482  +20819d 19:35:28

    """
}

// Returns the end of a report, from the heading of its last counter's table.
fn last_table(model: Model, first_day: Str, last_day: Str) -> Text {
  report(model, span(first_day, last_day)).cut_last_text("\n\n").1 else panic("there's no table")
}

test "a span between two ticks starts with the tick that the device holds" {
  expect last_table(gps_model(), "2027-01-04", "2027-01-08") == """
    10-bit counter: 0 wraps
    Event  Tick  True time            Shown before  Shown                Jump  Correction
    start  2452  2027-01-03 00:00:00                1987-10-04 00:00:00        +14336d

    """
}

test "the days before a span's first tick have the correction from before its wrap" {
  expect last_table(gps_model(), "2038-11-20", "2038-11-21") == """
    10-bit counter: 1 wrap
    Event  Tick  True time            Shown before         Shown                Jump    Correction
    start  3071  2038-11-14 00:00:00                       1999-08-15 00:00:00          +14336d
    wrap   3072  2038-11-21 00:00:00  1999-08-15 00:00:00  1980-01-06 00:00:00  -7161d  +21504d

    """
}

test "a wrap on the start's tick is listed and counted only if it's inside the span" {
  expect last_table(gps_model(), "2038-11-22", "2038-11-26") == """
    10-bit counter: 0 wraps
    Event  Tick  True time            Shown before  Shown                Jump  Correction
    start  3072  2038-11-21 00:00:00                1980-01-06 00:00:00        +21504d

    """
  expect last_table(gps_model(), "2038-11-21", "2038-11-26") == """
    10-bit counter: 1 wrap
    Event  Tick  True time            Shown before         Shown                Jump    Correction
    start  3072  2038-11-21 00:00:00                       1980-01-06 00:00:00          +21504d
    wrap   3072  2038-11-21 00:00:00  1999-08-15 00:00:00  1980-01-06 00:00:00  -7161d  +21504d

    """
}

test "a week counter starts March 2100 with February's tick, and then has its leap day" {
  chip = Model { ..gps_model(), counter_widths: [16], calendar: :every_fourth_year }
  expect last_table(chip, "2100-03-01", "2100-03-31") == """
    16-bit counter: 0 wraps
    Event     Tick  True time            Shown before  Shown                Jump  Correction
    start     6269  2100-02-28 00:00:00                2100-02-28 00:00:00        0
    leap day  6270  2100-03-07 00:00:00                2100-03-06 00:00:00        +1d

    """
  expect report(chip, span("2100-03-01", "2100-03-31"))
    .contains("From        Correction\n2100-03-01  +1d\n{slip_note}\n\n")
}

test "the calendar's table doesn't say that a counter has the extra day before its next tick" {
  chip = Model {
    ..unix_model(16, :every_fourth_year),
    name: "W",
    tick: TickLength { seconds: 604_800 },
  }

  calendar = """
    Count days as the device does, with a 29 February in every fourth year, even 2100.

    Calendar correction, by true date
    From        Correction
    2100-02-20  0
    2100-03-01  +1d
    A counter's own table includes each extra day, from its first tick on or after 1 March.

    16-bit counter: 0 wraps

    """
  expect report(chip, span("2100-02-20", "2100-03-03")).cut_text("row's tick.\n").1
    == calendar + """
      Event  Tick  True time            Shown before  Shown                Jump  Correction
      start  6790  2100-02-18 00:00:00                2100-02-18 00:00:00        0

      """
  expect report(chip, span("2100-02-20", "2100-03-10")).cut_text("row's tick.\n").1
    == calendar + """
      Event     Tick  True time            Shown before  Shown                Jump  Correction
      start     6790  2100-02-18 00:00:00                2100-02-18 00:00:00        0
      leap day  6792  2100-03-04 00:00:00                2100-03-03 00:00:00        +1d

      """
}

test "a leap day before the span isn't listed, even on the start's tick" {
  chip = Model { ..gps_model(), counter_widths: [16], calendar: :every_fourth_year }
  expect last_table(chip, "2100-03-08", "2100-03-31") == """
    16-bit counter: 0 wraps
    Event  Tick  True time            Shown before  Shown                Jump  Correction
    start  6270  2100-03-07 00:00:00                2100-03-06 00:00:00        +1d

    """
}

test "ticks that miss midnight start with the last one of the day before" {
  logger = Model {
    ..unix_model(16),
    epoch: day("2000-01-01"),
    epoch_time: time.TimeOfDay { hour: 0, minute: 5, second: 0, ms: 0 },
    tick: TickLength { seconds: 900 },
  }

  expect last_table(logger, "2027-01-01", "2027-01-01") == """
    16-bit counter: 0 wraps
    Event    Tick  True time            Shown before  Shown                Jump  Correction
    start  946751  2026-12-31 23:50:00                2000-10-31 15:50:00        +9557d 08:00:00

    """
}

test "a span that opens before the epoch starts at tick 0, unless it ends before it too" {
  model = Model { ..gps_model(), epoch: day("2030-01-06") }
  expect last_table(model, "2030-01-01", "2030-01-05")
    == "10-bit counter: 0 wraps\nNo tick falls in the span.\n"
  expect last_table(model, "2030-01-01", "2030-01-06") == """
    10-bit counter: 0 wraps
    Event  Tick  True time            Shown before  Shown                Jump  Correction
    start     0  2030-01-06 00:00:00                2030-01-06 00:00:00        0

    """
}

test "the calendar's correction is listed only from the epoch on" {
  chip = unix_model(32, :every_fourth_year)
  expect report(chip, span("1800-01-01", "1970-01-01"))
    .contains("Correction\n1970-01-01  0\n{slip_note}\n\n")
  expect report(chip, span("1800-01-01", "1969-12-31"))
    .ends_with("next row's tick.\n\n32-bit counter: 0 wraps\nNo tick falls in the span.\n")
}

test "the calendar's correction is listed up to the span's last day" {
  expect report(unix_model(64, :every_fourth_year), span("2100-03-01", "2200-03-01"))
    .contains("Correction\n2100-03-01  +1d\n2200-03-01  +2d\n{slip_note}\n\n")
}

test "the correction grows in 2300 and 2500, but not in 2400" {
  chip = unix_model(64, :every_fourth_year)
  expect report(chip, span("2299-12-31", "2500-03-01"))
    .contains("Correction\n2299-12-31  +2d\n2300-03-01  +3d\n2500-03-01  +4d\n{slip_note}\n\n")
  expect last_table(chip, "2299-12-31", "2500-03-01") == """
    64-bit counter: 0 wraps
    Event            Tick  True time            Shown before  Shown                Jump  Correction
    start     10413705600  2299-12-31 00:00:00                2299-12-29 00:00:00        +2d
    leap day  10418889600  2300-03-01 00:00:00                2300-02-27 00:00:00        +3d
    leap day  16730323200  2500-03-01 00:00:00                2500-02-26 00:00:00        +4d

    """
}

test "a wrap on the leap day is one row" {
  tick = TickLength { seconds: 86_400 }
  chip = Model { ..unix_model(2, :every_fourth_year), epoch: day("2100-02-25"), tick }
  last_row = report(chip, span("2100-02-28", "2100-03-01")).lines().last() else ""
  expect last_row.starts_with("wrap, leap day     4  2100-03-01") and last_row.ends_with("  +5d")
}

test "no wrap is lost or repeated between pages" {
  wraps = each(rows_per_page - 1, rows_per_page, 2 * rows_per_page + 1)
  model = Model { ..unix_model(1), tick: TickLength { seconds: 43_200 } }
  lines = report(model, Span(model.epoch, time.Date.from_day_number(wraps))).lines()
  ticks = lines.filter(line => line.starts_with("wrap")).map(line => line.words().get(1)?.to_int())
  expect ticks == List.filled_by(wraps, i => some(2 * i + 2))
  expect lines.count(line => line.starts_with("Event")) == wraps / rows_per_page + 1
}

test "a table repeats its headings after every 1,000 rows, below a blank line" {
  model = Model { ..unix_model(1), tick: TickLength { seconds: 43_200 } }
  pages =
    report(model, Span(model.epoch, time.Date.from_day_number(2000))).split_text("\n\nEvent").list()
  expect pages.map(
    page => page.lines().count(line => line.starts_with("wrap") or line.starts_with("start"))
  ) == [1000, 1000, 1]
}

test "a model's name can't forge a row" {
  model = Model { ..unix_model(64), name: "meter\nwrap 1" }
  expect not report(model, span("2027-01-01", "2027-01-01")).contains("\nwrap")
}

test "a signed 32-bit counter overflows in 2038, and the model's other counters don't" {
  model = Model { ..signed_model(32), counter_formats: [:signed(32), :unsigned(32), :signed(64)] }
  expect report(model, span("2027-01-01", "2060-12-31")).cut_text("tick.\n\n").1 == """
    signed 32-bit counter: 1 overflow, 0 wraps
    Event           Tick  True time            Shown before         Shown                Jump              Correction
    start     1798761600  2027-01-01 00:00:00                       2027-01-01 00:00:00                    0
    overflow  2147483648  2038-01-19 03:14:08  2038-01-19 03:14:07  1901-12-13 20:45:52  -49710d 06:28:15  +49710d 06:28:16

    32-bit counter: 0 wraps
    Event        Tick  True time            Shown before  Shown                Jump  Correction
    start  1798761600  2027-01-01 00:00:00                2027-01-01 00:00:00        0

    signed 64-bit counter: 0 overflows, 0 wraps
    Event        Tick  True time            Shown before  Shown                Jump  Correction
    start  1798761600  2027-01-01 00:00:00                2027-01-01 00:00:00        0

    """
}

test "a counter that's given by its width alone has its table first" {
  model = Model { ..signed_model(32), counter_widths: [31] }
  lines = report(model, span("2027-01-01", "2060-12-31")).lines()
  expect lines.filter(line => line.contains("-bit counter"))
    == ["31-bit counter: 1 wrap", "signed 32-bit counter: 1 overflow, 0 wraps"]
}

test "a signed counter's leap day, wrap and overflow are listed in order" {
  chip = signed_model(32, :every_fourth_year)
  expect last_table(chip, "2038-01-20", "2180-12-31") == """
    signed 32-bit counter: 1 overflow, 1 wrap
    Event           Tick  True time            Shown before         Shown                Jump              Correction
    start     2147558400  2038-01-20 00:00:00                       1901-12-14 17:31:44                    +49710d 06:28:16
    leap day  4107542400  2100-03-01 00:00:00                       1964-01-23 17:31:44                    +49711d 06:28:16
    wrap      4294967296  2106-02-07 06:28:16  1969-12-31 23:59:59  1970-01-01 00:00:00  +00:00:01         +49711d 06:28:16
    overflow  6442450944  2174-02-25 09:42:24  2038-01-19 03:14:07  1901-12-13 20:45:52  -49710d 06:28:15  +99421d 12:56:32

    """
  expect report(chip, span("2038-01-20", "2180-12-31"))
    .contains("From        Correction\n2038-01-20  0\n2100-03-01  +1d\n{slip_note}\n\n")
}

test "an overflow on the leap day is one row, and isn't listed the day after" {
  tick = TickLength { seconds: 86_400 }
  chip = Model { ..signed_model(8, :every_fourth_year), epoch: day("2099-10-24"), tick }
  expect last_table(chip, "2100-03-01", "2100-03-01") == """
    signed 8-bit counter: 1 overflow, 0 wraps
    Event               Tick  True time            Shown before         Shown                Jump   Correction
    start                128  2100-03-01 00:00:00                       2099-06-18 00:00:00         +257d
    overflow, leap day   128  2100-03-01 00:00:00  2100-02-28 00:00:00  2099-06-18 00:00:00  -255d  +257d

    """
  expect last_table(chip, "2100-03-02", "2100-03-02") == """
    signed 8-bit counter: 0 overflows, 0 wraps
    Event  Tick  True time            Shown before  Shown                Jump  Correction
    start   129  2100-03-02 00:00:00                2099-06-19 00:00:00        +257d

    """
}

test "an overflow before the span isn't listed or counted, even on the start's tick" {
  model = Model { ..gps_model(), counter_widths: [], counter_formats: [:signed(10)] }
  expect last_table(model, "2029-01-29", "2029-01-31") == """
    signed 10-bit counter: 0 overflows, 0 wraps
    Event  Tick  True time            Shown before  Shown                Jump  Correction
    start  2560  2029-01-28 00:00:00                1970-03-15 00:00:00        +21504d

    """
}

test "an overflow can jump to before the year 0" {
  expect last_table(signed_model(37), "4147-01-01", "4147-12-31").lines().last()
    == "overflow  68719476736  4147-08-20 07:32:16  4147-08-20 07:32:15  -0208-05-13 16:27:44  "
      + "-1590728d 15:04:31  +1590728d 15:04:32"
}

test "a signed bit overflows and wraps by turns" {
  model = Model {
    ..signed_model(1),
    epoch: day("2027-01-01"),
    tick: TickLength { seconds: 86_400 },
  }

  expect last_table(model, "2027-01-01", "2027-01-04") == """
    signed 1-bit counter: 2 overflows, 1 wrap
    Event     Tick  True time            Shown before         Shown                Jump  Correction
    start        0  2027-01-01 00:00:00                       2027-01-01 00:00:00        0
    overflow     1  2027-01-02 00:00:00  2027-01-01 00:00:00  2026-12-31 00:00:00  -1d   +2d
    wrap         2  2027-01-03 00:00:00  2026-12-31 00:00:00  2027-01-01 00:00:00  +1d   +2d
    overflow     3  2027-01-04 00:00:00  2027-01-01 00:00:00  2026-12-31 00:00:00  -1d   +4d

    """
}

test "a counter that starts in the span's last second overflows before the day ends" {
  model = Model {
    ..signed_model(2),
    epoch: day("2027-01-01"),
    epoch_time: time.TimeOfDay { hour: 23, minute: 59, second: 59, ms: 250 },
    tick: TickLength { seconds: 1, divided_by: 4 },
  }

  expect report(model, span("2027-01-01", "2027-01-01"))
    .contains("\nEpoch     2027-01-01 23:59:59.250\n")
  expect last_table(model, "2027-01-01", "2027-01-01") == """
    signed 2-bit counter: 1 overflow, 0 wraps
    Event     Tick  True time               Shown before           Shown                   Jump          Correction
    start        0  2027-01-01 23:59:59.25                         2027-01-01 23:59:59.25                0
    overflow     2  2027-01-01 23:59:59.75  2027-01-01 23:59:59.5  2027-01-01 23:59:58.75  -00:00:00.75  +00:00:01

    """
}
