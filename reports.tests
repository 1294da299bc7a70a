import time
import ./samples { day, span, unix_model }

fn report(model: Model, days: Span) -> Text {
  var bytes = List<u8>()
  render(model, model.counters(), days, piece => bytes.extend(piece))
  bytes.into_text() else panic("a report is UTF-8")
}

test "a report lists each counter's wraps, jumps and corrections" {
  chip = Model { ..unix_model(32, :every_fourth_year), counter_widths: [31, 32, 48] }
  expect report(chip, span("2027-01-01", "2150-12-31")) == """
    Rollover rehearsal report

    Model     unix
    Epoch     1970-01-01 00:00:00
    Tick      1 s
    Calendar  every fourth year is a leap year
    Span      2027-01-01 to 2150-12-31

    Times are in UTC. Add a row's correction to the shown time, until the next row's tick.
    Count days as the device does, with a 29 February in every fourth year, even 2100.

    Calendar correction, which each counter's correction includes
    From        Correction
    2027-01-01  0
    2100-03-01  +1d

    31-bit counter: 2 wraps
    Event           Tick  True time            Shown before         Shown                Jump              Correction
    start     1798761600  2027-01-01 00:00:00                       2027-01-01 00:00:00                    0
    wrap      2147483648  2038-01-19 03:14:08  2038-01-19 03:14:07  1970-01-01 00:00:00  -24855d 03:14:07  +24855d 03:14:08
    leap day  4107542400  2100-03-01 00:00:00                       2032-02-10 20:45:52                    +24856d 03:14:08
    wrap      4294967296  2106-02-07 06:28:16  2038-01-19 03:14:07  1970-01-01 00:00:00  -24855d 03:14:07  +49711d 06:28:16

    32-bit counter: 1 wrap
    Event           Tick  True time            Shown before         Shown                Jump              Correction
    start     1798761600  2027-01-01 00:00:00                       2027-01-01 00:00:00                    0
    leap day  4107542400  2100-03-01 00:00:00                       2100-02-29 00:00:00                    +1d
    wrap      4294967296  2106-02-07 06:28:16  2106-02-06 06:28:15  1970-01-01 00:00:00  -49710d 06:28:15  +49711d 06:28:16

    48-bit counter: 0 wraps
    Event           Tick  True time            Shown before  Shown                Jump  Correction
    start     1798761600  2027-01-01 00:00:00                2027-01-01 00:00:00        0
    leap day  4107542400  2100-03-01 00:00:00                2100-02-29 00:00:00        +1d

    """
}

test "a counter that wrapped before the span starts with a correction" {
  crystal = Model { ..unix_model(32), tick: TickLength { seconds: 1, divided_by: 32_768 } }
  expect report(crystal, span("2027-01-01", "2027-01-02")) == """
    Rollover rehearsal report

    Model     unix
    Epoch     1970-01-01 00:00:00
    Tick      1/32768 s
    Calendar  Gregorian
    Span      2027-01-01 to 2027-01-02

    Times are in UTC. Add a row's correction to the shown time, until the next row's tick.

    32-bit counter: 1 wrap
    Event            Tick  True time            Shown before                   Shown                Jump                    Correction
    start  58941820108800  2027-01-01 00:00:00                                 1970-01-01 16:49:04                          +20818d 07:10:56
    wrap   58944131170304  2027-01-01 19:35:28  1970-01-02 12:24:31.999969482  1970-01-01 00:00:00  -1d 12:24:31.999969482  +20819d 19:35:28

    """
}

test "the calendar's correction is listed only from the epoch on" {
  chip = unix_model(32, :every_fourth_year)
  expect report(chip, span("1800-01-01", "1970-01-01")).contains("Correction\n1970-01-01  0\n\n")
  expect report(chip, span("1800-01-01", "1969-12-31"))
    .ends_with("next row's tick.\n\n32-bit counter: 0 wraps\nNo tick falls in the span.\n")
}

test "the calendar's correction is listed up to the span's last day" {
  expect report(unix_model(64, :every_fourth_year), span("2100-03-01", "2200-03-01"))
    .contains("Correction\n2100-03-01  +1d\n2200-03-01  +2d\n\n")
}

test "a wrap on the leap day is one row" {
  tick = TickLength { seconds: 86_400 }
  chip = Model { ..unix_model(2, :every_fourth_year), epoch: day("2100-02-25"), tick }
  last_row = report(chip, span("2100-02-28", "2100-03-01")).lines().last() else ""
  expect last_row.starts_with("wrap, leap day     4  2100-03-01") and last_row.ends_with("  +5d")
}

test "no wrap is lost or repeated between pages" {
  wraps = each(rows_per_page - 1, rows_per_page, 2 * rows_per_page + 1)
  model = Model { ..unix_model(1), tick: TickLength { seconds: 43_200 } }
  lines = report(model, Span(model.epoch, time.Date.from_day_number(wraps))).lines()
  ticks = lines.filter(line => line.starts_with("wrap")).map(line => line.words().get(1)?.to_int())
  expect ticks == List.filled_by(wraps, i => some(2 * i + 2))
  expect lines.count(line => line.starts_with("Event")) == wraps / rows_per_page + 1
}

test "a table repeats its headings after every 1,000 rows, below a blank line" {
  model = Model { ..unix_model(1), tick: TickLength { seconds: 43_200 } }
  pages =
    report(model, Span(model.epoch, time.Date.from_day_number(2000))).split_text("\n\nEvent").list()
  expect pages.map(
    page => page.lines().count(line => line.starts_with("wrap") or line.starts_with("start"))
  ) == [1000, 1000, 1]
}

test "a model's name can't forge a row" {
  model = Model { ..unix_model(64), name: "meter\nwrap 1" }
  expect not report(model, span("2027-01-01", "2027-01-01")).contains("\nwrap")
}
