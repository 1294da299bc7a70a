import time
import ./models { TickLength }
import ./samples {
  day, gps_model, mixed_fleet, overview_of, overview_rows, signed_model, span, unix_model,
}

fn rows(fleet: [Model], first_day: Str, last_day: Str) -> List<Text> {
  overview_rows(overview_of(fleet, span(first_day, last_day)))
}

test "models go by their first changes" {
  expect overview_of(mixed_fleet(), span("2027-01-01", "2210-12-31")) == """
    Fleet overview, 2027-01-01 to 2210-12-31

    Model            First change         Counter        Event     Wrong at start  Report
    EM-300           2038-01-19 03:14:08  signed 32-bit  overflow  no              EM-300.txt
    EM-200           2038-01-19 03:14:08  31-bit         wrap      no              EM-200.txt
    GPS week stamp   2038-11-21 00:00:00  10-bit         wrap      yes             GPS week stamp.txt
    Flow logger 7/B  2100-03-01 00:00:00  47-bit         leap day  no              Flow logger 7_B.txt

    """
}

test "in a reversed fleet, only the models that tie change places" {
  var expected = rows(mixed_fleet(), "2027-01-01", "2210-12-31")
  expected.swap(0, 1)
  expect rows(mixed_fleet().reversed(), "2027-01-01", "2210-12-31") == expected
}

test "models with no change come last, in the fleet's order" {
  expect overview_of(mixed_fleet(), span("2039-01-01", "2060-12-31")) == """
    Fleet overview, 2039-01-01 to 2060-12-31

    Model            First change         Counter  Event  Wrong at start  Report
    GPS week stamp   2058-07-07 00:00:00  10-bit   wrap   yes             GPS week stamp.txt
    Flow logger 7/B  none                                 no              Flow logger 7_B.txt
    EM-300           none                                 yes             EM-300.txt
    EM-200           none                                 yes             EM-200.txt

    """
}

test "a signed counter's wrap alone isn't a change" {
  meter = Model { ..signed_model(32), name: "EM-300" }
  expect rows([meter], "2100-01-01", "2110-12-31") == ["EM-300 | none | yes | EM-300.txt"]
  expect rows([meter], "2100-01-01", "2180-12-31")
    == ["EM-300 | 2174-02-25 09:42:24 | signed 32-bit | overflow | yes | EM-300.txt"]
}

test "of two counters that change together, the model's first is named" {
  a = Model { ..signed_model(32), name: "A", counter_formats: [:signed(32), :unsigned(31)] }
  b = Model { ..a, name: "B", counter_formats: [:unsigned(31), :signed(32)] }
  expect rows([a, b], "2027-01-01", "2060-12-31") == [
    "A | 2038-01-19 03:14:08 | signed 32-bit | overflow | no | A.txt",
    "B | 2038-01-19 03:14:08 | 31-bit | wrap | no | B.txt",
  ]
}

test "a counter that's given by its width alone comes first in a tie" {
  model = Model { ..signed_model(32), name: "B", counter_widths: [31] }
  expect rows([model], "2027-01-01", "2060-12-31")
    == ["B | 2038-01-19 03:14:08 | 31-bit | wrap | no | B.txt"]
}

fn day_counter(epoch: Str) -> Model {
  tick = TickLength { seconds: 86_400 }
  Model { ..signed_model(8, :every_fourth_year), name: "S", epoch: day(epoch), tick }
}

test "a row has its event's whole label, and a model from after the span isn't wrong" {
  later = Model { ..unix_model(8), name: "Later", epoch: day("2101-01-01") }
  expect rows([later, day_counter("2099-10-24")], "2100-02-01", "2100-03-01") == [
    "S | 2100-03-01 00:00:00 | signed 8-bit | overflow, leap day | no | S.txt",
    "Later | none | no | Later.txt",
  ]
}

test "a signed counter's wrap on a leap day is a change" {
  expect rows([day_counter("2099-06-18")], "2100-02-01", "2100-03-01")
    == ["S | 2100-03-01 00:00:00 | signed 8-bit | wrap, leap day | yes | S.txt"]
}

test "an empty fleet has only the headings" {
  expect overview_of([], span("2027-01-01", "2060-12-31")) == """
    Fleet overview, 2027-01-01 to 2060-12-31

    Model  First change  Counter  Event  Wrong at start  Report

    """
}

test "a model is wrong at the start for its calendar alone, or for a wrap as the span opens" {
  expect rows([unix_model(64, :every_fourth_year)], "2100-03-02", "2100-03-02")
    == ["unix | none | yes | unix.txt"]
  expect rows([gps_model()], "1999-08-22", "1999-08-22")
    == ["unix | 1999-08-22 00:00:00 | 10-bit | wrap | yes | unix.txt"]
}

test "a chip that's days behind already has its next leap day as its first change" {
  chip = Model { ..unix_model(64, :every_fourth_year), name: "C" }
  expect rows([chip], "2299-12-31", "2500-03-01")
    == ["C | 2300-03-01 00:00:00 | 64-bit | leap day | yes | C.txt"]
}

test "first changes are compared to the nanosecond, and not by their ticks" {
  epoch_time = time.TimeOfDay.from_ms_since_midnight(1)
  base = Model { ..unix_model(1), epoch: day("2027-01-01"), epoch_time }
  a = Model { ..base, name: "a", tick: TickLength { seconds: 5, divided_by: 1_000_000_000 } }
  b = Model { ..a, name: "b", counter_widths: [3], tick: TickLength { ..a.tick, seconds: 1 } }
  expect rows([a, b], "2027-01-01", "2027-01-01") == [
    "b | 2027-01-01 00:00:00.001000008 | 3-bit | wrap | no | b.txt",
    "a | 2027-01-01 00:00:00.00100001 | 1-bit | wrap | no | a.txt",
  ]
}

test "a large fleet has one set of headings, and its ties keep their order" {
  fleet = List.filled_by(1500, i => Model { ..unix_model([64, 32, 31][i % 3]), name: "m{i}" })
  names = rows(fleet, "2027-01-01", "2210-12-31").map(row => "{row.cut(' ').0}")
  expect names == List.filled_by(1500, i => "m{i % 500 * 3 + 2 - i / 500}")
}

test "a model's name is printed as in its report, so it can't forge a row" {
  forger = Model { ..unix_model(64), name: "a\nb\u{202e}" }
  expect rows([forger], "2027-01-01", "2060-12-31") == ["a\u{fffd}b\u{fffd} | none | no | a_b_.txt"]
}
