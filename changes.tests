import ./models { CounterFormat, Model, TickLength }
import ./samples { day, gps_model, signed_model, span, unix_model }

fn first(model: Model, first_day: Str, last_day: Str) -> Text {
  change = first_change(model.counters(), span(first_day, last_day)) else return "none"
  kind = if change.counter.is_signed { "signed" } else { "unsigned" }
  "{change.event.reading.true_time} {kind} {change.counter.width}"
}

fn with_formats(counter_formats: List<CounterFormat>) -> Model {
  Model { ..signed_model(8), counter_formats }
}

test "a model's first change is that of whichever counter changes first" {
  model = with_formats([:unsigned(64), :unsigned(32), :unsigned(31), :signed(33)])
  expect first(model, "2027-01-01", "2210-12-31") == "2038-01-19 03:14:08 unsigned 31"
}

test "counters that change on the same tick go by the model's order" {
  expect first(with_formats([:signed(32), :unsigned(31)]), "2027-01-01", "2060-12-31")
    == "2038-01-19 03:14:08 signed 32"
  expect first(with_formats([:unsigned(31), :signed(32)]), "2027-01-01", "2060-12-31")
    == "2038-01-19 03:14:08 unsigned 31"
}

test "a signed counter's wrap is passed over, and an unsigned one's isn't" {
  expect first(signed_model(32), "2100-01-01", "2110-12-31") == "none"
  expect first(signed_model(32), "2100-01-01", "2180-12-31") == "2174-02-25 09:42:24 signed 32"
  expect first(with_formats([:signed(32), :unsigned(32)]), "2100-01-01", "2110-12-31")
    == "2106-02-07 06:28:16 unsigned 32"
}

test "a slip is a change for either kind of counter" {
  expect first(unix_model(64, :every_fourth_year), "2027-01-01", "2210-12-31")
    == "2100-03-01 00:00:00 unsigned 64"
  expect first(signed_model(64, :every_fourth_year), "2027-01-01", "2210-12-31")
    == "2100-03-01 00:00:00 signed 64"
}

test "a change on the span's first or last day counts, and one outside it doesn't" {
  expect first(gps_model(), "2038-11-21", "2038-11-21") == "2038-11-21 00:00:00 unsigned 10"
  expect first(gps_model(), "2027-01-01", "2038-11-20") == "none"
  expect first(gps_model(), "2038-11-22", "2038-11-26") == "none"
}

test "the epoch isn't a change, and a span before it has none" {
  expect first(gps_model(), "1970-01-01", each("1979-12-31", "1990-01-01")) == "none"
}

test "the first change is found at once, however many follow it" {
  tick = TickLength { seconds: 1, divided_by: 1_000_000_000 }
  fast = Model { ..signed_model(1), epoch: day("0000-01-01"), tick }
  expect first(fast, "2027-01-01", "9999-12-31") == "2027-01-01 00:00:00.000000001 signed 1"
}
